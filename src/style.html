<style>
@page { margin: 12mm }
body { font: 10.5pt/1.3 sans-serif; color: #111; max-width: 180mm; margin: 0 auto }
article { border: 1.5pt solid; border-radius: 3mm; padding: 4mm; margin: 0 0 5mm; break-inside: avoid; overflow-wrap: break-word }
h2 { font-size: 14pt; margin: 0 0 2mm; padding-bottom: 1.5mm; border-bottom: 0.75pt solid }
h2 small { display: block; font-size: 9pt; letter-spacing: 0.08em; text-transform: uppercase }
p { margin: 1.5mm 0 }
.columns { display: grid; grid-template-columns: minmax(0, 3fr) minmax(0, 2fr); gap: 4mm; align-items: start }
svg { width: 100%; box-sizing: border-box; border: 0.5pt solid #777 }
.steer b { font-size: 24pt; line-height: 1 }
.warning { border: 2pt solid #a01c10; padding: 1mm 2mm; font-weight: bold }
.caution { border: 2pt dashed #a85f00; padding: 1mm 2mm; font-weight: bold }
table { border-collapse: collapse; width: 100% }
th, td { border-top: 0.5pt solid #aaa; padding: 1mm 2mm 1mm 0; text-align: left; vertical-align: baseline }
th { font-size: 13pt; color: #14508c; white-space: nowrap }
td small, .aside { font-size: 9pt }
footer { margin-top: 2mm; font-size: 8pt; color: #444 }
</style>
