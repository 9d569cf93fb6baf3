# A sample for trying the program. The positions are rough, and some marks are made up.
# DON'T NAVIGATE BY IT.

title Clifton to the Tobago Cays (sample, not for navigation)

variation 15W
deviation 000 1E
deviation 090 3E
deviation 180 1W
deviation 270 2W

waypoint Clifton entrance
  12 35.35N 61 24.55W
waypoint Palm Channel
  12 36.15N 61 23.95W
  note The current often sets west here.
waypoint Grand Col
  12 38.25N 61 24.42W
waypoint Salt Whistle
  12 39.30N 61 23.45W
waypoint Cays approach
  12 38.40N 61 21.95W
  note Post a lookout on the bow.

island Union Island
  12 35.75N 61 24.60W
  12 36.10N 61 24.50W
  12 36.40N 61 24.95W
  12 36.35N 61 25.55W
  12 36.75N 61 25.90W
  12 37.20N 61 26.60W
  12 36.85N 61 27.25W
  12 36.35N 61 26.85W
  12 35.95N 61 27.10W
  12 35.65N 61 27.70W
  12 35.20N 61 27.10W
  12 35.15N 61 26.45W
  12 35.65N 61 26.00W
  12 35.45N 61 25.25W
island Palm Island
  12 35.45N 61 23.95W
  12 35.50N 61 23.50W
  12 35.15N 61 23.35W
  12 34.90N 61 23.70W
  12 35.10N 61 24.05W
island Mayreau
  12 37.60N 61 23.75W
  12 37.70N 61 23.30W
  12 38.20N 61 23.20W
  12 38.50N 61 22.95W
  12 38.80N 61 23.30W
  12 39.00N 61 23.40W
  12 38.75N 61 23.55W
  12 38.30N 61 24.05W
  12 38.05N 61 23.80W
  12 37.85N 61 23.95W
island Catholic Island
  12 39.50N 61 24.15W
  12 39.60N 61 23.95W
  12 39.80N 61 24.05W
  12 39.70N 61 24.25W
island Petit Rameau
  12 38.25N 61 21.70W
  12 38.40N 61 21.55W
  12 38.30N 61 21.30W
  12 38.18N 61 21.45W
island Petit Bateau
  12 38.10N 61 21.80W
  12 38.08N 61 21.50W
  12 37.85N 61 21.55W
  12 37.90N 61 21.75W

landmark The Pinnacle
  12 35.85N 61 25.65W
  overlooks 1.2nm
  note Sharp rocky peak.
landmark Airport tower
  12 36.00N 61 24.70W
  overlooks 600m
landmark Palm Island hill
  12 35.35N 61 23.55W
  overlooks 900m
landmark Mayreau church
  12 38.35N 61 23.60W
  overlooks 0.8nm
  note Stone, on the hilltop.
landmark Saline Bay jetty
  12 38.05N 61 23.80W
landmark Catholic Island summit
  12 39.65N 61 24.10W
  overlooks 400m
landmark Petit Rameau beacon
  12 38.25N 61 21.70W
  note Black and white post.
landmark Petit Bateau summit
  12 37.98N 61 21.65W
  overlooks 400m

hazard Grand de Coi
  margin 150m
  12 35.10N 61 24.45W
  12 35.12N 61 24.25W
  12 34.92N 61 24.22W
  12 34.90N 61 24.42W
hazard Newlands Reef
  margin 200m
  note Breaks in any swell.
  12 35.60N 61 24.50W
  12 35.80N 61 24.32W
  12 36.05N 61 24.35W
  12 35.80N 61 24.48W
hazard Puruni wreck
  margin 100m
  note Watch for divers.
  12 38.30N 61 24.20W
hazard Baleine Rocks
  margin 0.2nm
  12 39.05N 61 22.25W
