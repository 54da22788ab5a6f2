# arcs
Exact positions, turns and sets of arcs on a circle of any period, for headings, hues, times of day and anything else that wraps.
