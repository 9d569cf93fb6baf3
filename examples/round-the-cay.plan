# A sample for trying the program. The places are made up.
title Round the cay
variation 15W

waypoint Anchorage
  12 36.0N 61 24.0W
waypoint North turn
  12 37.5N 61 24.0W

island Long Cay
  12 37.0N 61 23.5W
  12 38.0N 61 23.5W
  12 37.5N 61 23.0W

landmark North point
  12 38.0N 61 23.5W
landmark South point
  12 37.0N 61 23.5W
landmark East point
  12 37.5N 61 23.0W

hazard Whale Rock
  12 36.8N 61 23.95W
  margin 150m
  note Awash at low water.
hazard Coral head
  12 36.4N 61 24.3W
  margin 100m
