// How much of its neighbors a tile has to see, and why that's enough.
//
// The reason is proved of a model of the search, which is never built. Only tests show that the
// real search follows the model.

import ../common/strips { Range, most_items, width }
import ./model { is_over, sum_of, worth }
import ./tile { Window }

// How many channels away a cell can make a difference to these windows. One that's longer than the
// grid is wide is never tried.
pub spec fn reach_of(windows: [Window], channels: Int) -> Int {
  claim 0 <= result <= windows.size * 131_072

  last = windows.last() else return 0
  reach_of(windows[..windows.size - 1], channels)
    + if last.length <= channels { last.length - 1 } else { 0 }
}

// A tile of channels `start..end` has all of the grid that's within reach of this channel.
pub spec fn sees_around(start: Int, end: Int, channels: Int, channel: Int, reach: Int) -> Bool {
  0 <= start <= channel < end <= channels
    and (start == 0 or start <= channel - reach)
    and (end == channels or channel + reach < end)
}

// That's so for each of a tile's own channels, as far as the windows and then a join can reach.
pub spec fn is_wide_enough(
  seen: Range,
  own: Range,
  windows: [Window],
  longest_gap: Int,
  channels: Int,
) -> Bool {
  reach = reach_of(windows, channels) + min(longest_gap, channels)
  every channel in own.start * width..min(own.end * width, channels) {
    sees_around(seen.start * width, min(seen.end * width, channels), channels, channel, reach)
  }
}

// Returns how many strips a tile has to see on each side of its own.
pub fn needed(windows: [Window], longest_gap: Size, channels: Size) -> Size {
  proved require windows.size <= 17 and channels <= most_items
  claim result <= most_items
  claim result * width >= reach_of(windows, channels) + min(longest_gap, channels)

  var reach = min(longest_gap, channels)
  for at, window in windows {
    invariant reach == reach_of(windows[..at], channels) + min(longest_gap, channels)

    if window.length <= channels { reach += window.length - 1 }
  }

  reach.ceil_div(width)
}

// A cell's score and marks. The model's grid has a list of times for each channel.
pub data Cell { score: i16, by_time: Bool, by_frequency: Bool, other: Bool, is_protected: Bool }

spec fn Cell.is_open(self) -> Bool { not (@by_time or @by_frequency) }

spec fn is_hit(line: [Int], at: Int, window: Window) -> Bool {
  any start in max(at - window.length + 1, 0)..min(at, line.size - window.length) + 1 {
    is_over(line, start, window)
  }
}

spec fn along_time(channel: [Cell], window: Window) -> List<Cell> {
  opaque

  line = channel.map(cell => worth(cell.score, cell.by_time, cell.by_frequency, window.threshold))
  range_list(0, channel.size).map(time => {
    cell = cell_at(channel, time)
    Cell { ..cell, by_time: cell.by_time or (cell.is_open() and is_hit(line, time, window)) }
  })
}

spec fn cell_at(channel: [Cell], time: Int) -> Cell {
  channel.get(time)
    else Cell { score: 0, by_time: true, by_frequency: true, other: true, is_protected: false }
}

spec fn line_at(grid: [List<Cell>], time: Int, window: Window) -> List<Int> {
  grid.map(channel => {
    cell = cell_at(channel, time)
    worth(cell.score, cell.by_frequency, cell.by_time or cell.is_protected, window.threshold)
  })
}

spec fn along_frequency(grid: [List<Cell>], at: Int, window: Window) -> List<Cell> {
  channel = grid.get(at) else return []
  range_list(0, channel.size).map(time => {
    cell = cell_at(channel, time)
    is_found =
      cell.is_open() and not cell.is_protected and is_hit(line_at(grid, time, window), at, window)
    Cell { ..cell, by_frequency: cell.by_frequency or is_found }
  })
}

pub spec fn searched(grid: [List<Cell>], windows: [Window]) -> [List<Cell>] {
  claim result.size == grid.size

  window = windows.last() else return grid
  timed = searched(grid, windows[..windows.size - 1]).map(channel => along_time(channel, window))
  range_list(0, grid.size).map(at => along_frequency(timed, at, window))
}

spec fn is_anchor(grid: [List<Cell>], at: Int, time: Int) -> Bool {
  channel = grid.get(at) else return false
  cell = cell_at(channel, time)
  not (cell.is_open() or cell.other or cell.is_protected)
}

// Whether a cell is in a short gap along frequency. A join along time needs only its own channel.
pub spec fn is_in_gap(grid: [List<Cell>], at: Int, time: Int, longest_gap: Int) -> Bool {
  any back in 1..longest_gap + 1 {
    is_anchor(grid, at - back, time)
      and any ahead in 1..longest_gap + 2 - back { is_anchor(grid, at + ahead, time) }
  }
}

// In a channel that a tile sees far enough around, it finds the runs and gaps that a search of the
// whole grid would.
pub proof fn a_tile_is_enough(
  grid: [List<Cell>],
  windows: [Window],
  longest_gap: Size,
  start: Int,
  end: Int,
  at: Int,
  time: Int,
) {
  require sees_around(
    start,
    end,
    grid.size,
    at,
    reach_of(windows, grid.size) + min(longest_gap, grid.size),
  )
  claim searched(grid[start..end], windows)[at - start] == searched(grid, windows)[at]
  claim is_in_gap(searched(grid[start..end], windows), at - start, time, longest_gap)
    == is_in_gap(searched(grid, windows), at, time, longest_gap)

  searches_agree(grid, windows, start, end)
}

// A tile is right, except within `reach` of where it was cut from the whole grid.
spec fn agrees(tile: [List<Cell>], whole: [List<Cell>], start: Int, reach: Int) -> Bool {
  reach >= 0 and 0 <= start <= whole.size - tile.size and every at in start..start + tile.size {
    if sees_around(start, start + tile.size, whole.size, at, reach) {
      tile[at - start] == whole[at]
    }
  }
}

proof fn searches_agree(grid: [List<Cell>], windows: [Window], start: Int, end: Int) {
  require 0 <= start <= end <= grid.size
  claim agrees(
    searched(grid[start..end], windows),
    searched(grid, windows),
    start,
    reach_of(windows, grid.size),
  )

  if windows.last() is some(window) {
    shorter = windows[..windows.size - 1]
    searches_agree(grid, shorter, start, end)
    tile = searched(grid[start..end], shorter).map(channel => along_time(channel, window))
    whole = searched(grid, shorter).map(channel => along_time(channel, window))
    prove agrees(tile, whole, start, reach_of(shorter, grid.size))
    prove every at in start..end {
      if sees_around(start, end, grid.size, at, reach_of(windows, grid.size)) {
        along_frequency(tile, at - start, window) == along_frequency(whole, at, window)
      }
    } by {
      passes_agree(tile, whole, start, reach_of(shorter, grid.size), window, at)
    }
  }
}

proof fn passes_agree(
  tile: [List<Cell>],
  whole: [List<Cell>],
  start: Int,
  reach: Int,
  window: Window,
  at: Int,
) {
  require agrees(tile, whole, start, reach)
  require sees_around(
    start,
    start + tile.size,
    whole.size,
    at,
    reach + if window.length <= whole.size { window.length - 1 } else { 0 },
  )
  claim along_frequency(tile, at - start, window) == along_frequency(whole, at, window)

  prove every time in 0..whole[at].size {
    is_hit(line_at(tile, time, window), at - start, window)
      == is_hit(line_at(whole, time, window), at, window)
  } by {
    if window.length <= whole.size {
      hits_agree(line_at(tile, time, window), line_at(whole, time, window), start, window, at)
    }
  }
}

proof fn hits_agree(part: [Int], line: [Int], start: Int, window: Window, at: Int) {
  spec from = max(at - window.length + 1, 0)
  spec to = min(at + window.length, line.size)

  require sees_around(start, start + part.size, line.size, at, window.length - 1)
  require every other in from..to { part[other - start] == line[other] }

  claim is_hit(part, at - start, window) == is_hit(line, at, window)

  prove every end in from..to + 1 {
    sum_of(part, from - start, end - from) == sum_of(line, from, end - from)
  }
}
