// Lays out the cards as one HTML page to print, which needs no other file.
import markup
import ./cards { Card }
import ./plan { Plan }
import ./sketch
import ./wording { Mark }

const style: Html = embed "style.html"

pub fn html(plan: Plan, deck: [Card]) -> Html {
  articles = List.filled_by(deck.size, index => article(plan, deck, index))
  """
    <!doctype html>
    <html lang="en">
    <head>
    <meta charset="utf-8">
    <title>{plan.title}</title>
    {style}</head>
    <body>
    {articles}</body>
    </html>

    """
}

fn article(plan: Plan, deck: [Card], index: Int) -> Html {
  words = wording.of(plan, deck, index)
  """
    <article>
    <h2><small>{words.place_in_deck}</small> {words.leg}</h2>
    {words.warnings.map(line => warning(line))}{words.cautions.map(line => caution(line))}
    <div class="columns">
    <div>
    <p class="steer">Steer <b>{words.steer}</b> for <b>{words.distance}</b></p>
    <p class="aside">{words.course}</p>
    {paragraph(words.time)}{paragraph(words.current)}<p>{words.arrival}</p>
    <table>{words.marks.map(mark_row)}</table>
    <p>{words.crossing}</p>
    <p><b>{words.onward}</b></p>
    </div>
    {sketch.draw(plan, deck[index])}
    </div>
    {words.nearby.map(line => aside(line))}
    <footer>{plan.title}. {wording.legend(plan)}</footer>
    </article>

    """
}

fn warning(line: Str) -> Html { "<p class='warning'>{line}</p>\n" }
fn caution(line: Str) -> Html { "<p class='caution'>{line}</p>\n" }
fn aside(line: Str) -> Html { "<p class='aside'>{line}</p>\n" }

fn paragraph(line: Text?) -> Html {
  text = line else return ""
  "<p>{text}</p>\n"
}

fn mark_row(mark: Mark) -> Html {
  """
    <tr><th>{mark.label}</th><th>{mark.bearing}</th>
    <td><b>{mark.name}</b><br><small>{mark.hint}</small></td></tr>
    """
}
