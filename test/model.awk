# awk -f model.awk -v start=LEVEL STORAGE OUTFLOW INFLOW
#
# A plain version of the router, which prints "SECONDS LEVEL" without rounding. It shares no method
# with the C: it scans a table from the bottom, and solves each step exactly, with no bisection.
# On standard error it has a line for each thing that may be warned of:
#   long step: at the peak, elsewhere or never
#   last step: rising, bouncing (it rises, but is too long), not rising or none
#   first row: made up water, ran dry or never passed
{ sub(/#.*/, "") }
FNR == 1 { file++ }
NF == 0 { next }
file < 3 { n = ++rows[file]; level[file, n] = $1 + 0; value[file, n] = $2 + 0; next }
!step { step = $1; next }
{ flow[++flows] = $1 }

function look_up(table, h,   n, share) {
  if (h <= level[table, 1]) return value[table, 1]
  for (n = 2; n < rows[table] && level[table, n] < h; n++) {}
  share = (h - level[table, n - 1]) / (level[table, n] - level[table, n - 1])
  return (1 - share) * value[table, n - 1] + share * value[table, n]
}

# The water that's unaccounted for, in m3, if a step in which `volume` came in goes from one level
# to the other. It falls as `to` rises.
function surplus(volume, from, to) {
  return volume - step * (look_up(2, from) + look_up(2, to)) / 2 - look_up(1, to) + look_up(1, from)
}

# The lowest level above h that either table has a row for, or "" if there's none.
function row_above(h,   table, n, best) {
  best = ""
  for (table = 1; table <= 2; table++)
    for (n = 1; n <= rows[table]; n++)
      if (level[table, n] > h && (best == "" || level[table, n] < best)) best = level[table, n]
  return best
}

# The surplus is a straight line between two rows, and above the last one.
function next_level(volume, from,   low, high, at_low) {
  low = level[1, 1]
  if (surplus(volume, from, low) <= 0) return low
  while ((high = row_above(low)) != "" && surplus(volume, from, high) > 0) low = high
  if (high == "") high = low + 1
  at_low = surplus(volume, from, low)
  return low + (high - low) * at_low / (at_low - surplus(volume, from, high))
}

# The step moves the level by a millimetre or more, and is over twice the response time.
function is_too_long(from, to) {
  if ((to - from) ^ 2 < 0.001 ^ 2) return 0
  return step * (look_up(2, to) - look_up(2, from)) / (look_up(1, to) - look_up(1, from)) > 2
}

END {
  for (i = 1; i <= flows; i++) {
    at[i] = i == 1 ? start + 0 : next_level(step * (flow[i - 1] + flow[i]) / 2, at[i - 1])
    printf "%d %.9f\n", (i - 1) * step, at[i]
    rounded[i] = sprintf("%.3f", at[i]) + 0
    if (i == 1 || rounded[i] > peak) peak = rounded[i]
  }

  for (i = 2; i <= flows; i++) {
    if (!is_too_long(at[i - 1], at[i])) continue
    if (rounded[i - 1] == peak || rounded[i] == peak) at_peak++
    else elsewhere++
  }
  print "long step:", (at_peak ? "at the peak" : elsewhere ? "elsewhere" : "never") > "/dev/stderr"

  if (flows == 1) last = "none"
  else if (rounded[flows] <= rounded[flows - 1]) last = "not rising"
  else last = is_too_long(at[flows - 1], at[flows]) ? "bouncing" : "rising"
  print "last step:", last > "/dev/stderr"

  # What the reservoir gained, less what came in and wasn't released, came from nowhere. Under a
  # litre is rounding.
  for (i = 2; i <= flows; i++)
    made_up -= surplus(step * (flow[i - 1] + flow[i]) / 2, at[i - 1], at[i])
  first_row = made_up < 0.001 ? "never passed" : value[1, 1] ? "made up water" : "ran dry"
  print "first row:", first_row > "/dev/stderr"
}
