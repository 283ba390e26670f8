// Splits the turns into clusters of linked overlaps, and finds each one's busiest moment.

import ./sweep { is_reach }

// Counts the turns up to and including this one that haven't ended by then.
pub spec fn running_at(reach: [Size], turn: Int) -> Int {
  require 0 <= turn < reach.size

  reach[..turn + 1].count(until => until > turn)
}

pub data Clustering {
  cluster_of: List<Size>,  // For each turn, its cluster. They're numbered in order of time.
  peaks: List<Size>,       // For each cluster, the most items that run at once.
}

// Says whether the numbers go up from 0 to count - 1, and skip none.
pub spec fn is_numbered(cluster_of: [Size], count: Int) -> Bool {
  count == (if cluster_of.size == 0 { 0 } else { cluster_of[cluster_of.size - 1] + 1 })
    and (cluster_of.size == 0 or cluster_of[0] == 0)
    and (every turn in 0..cluster_of.size { cluster_of[turn] < count })
    and (every turn in 1..cluster_of.size {
      cluster_of[turn - 1] <= cluster_of[turn] <= cluster_of[turn - 1] + 1
    })
}

// Says whether the first cluster_of.size turns are split into `count` clusters, with a new one
// starting at just those turns that no earlier one overlaps.
pub spec fn is_split(reach: [Size], cluster_of: [Size], count: Int) -> Bool {
  cluster_of.size <= reach.size
    and is_numbered(cluster_of, count)
    and (every turn in 1..cluster_of.size {
      cluster_of[turn] != cluster_of[turn - 1] or any earlier in 0..turn { turn < reach[earlier] }
    })
    and every b in 0..cluster_of.size {
      every a in 0..b {
        if b < reach[a] { cluster_of[a] == cluster_of[b] }
      }
    }
}

pub spec fn are_peaks(reach: [Size], cluster_of: [Size], peaks: [Size]) -> Bool {
  cluster_of.size <= reach.size
    and (every turn in 0..cluster_of.size {
      cluster_of[turn] < peaks.size and running_at(reach, turn) <= peaks[cluster_of[turn]]
    })
    and every cluster in 0..peaks.size {
      any turn in 0..cluster_of.size {
        cluster_of[turn] == cluster and running_at(reach, turn) == peaks[cluster]
      }
    }
}

proof fn count_splits(reach: [Size], turn: Int) {
  claim reach.count(until => until >= turn)
    == reach.count(until => until > turn) + reach.count(until => until == turn)
}

pub fn Clustering.new(reach: [Size]) -> Clustering {
  proved require is_reach(reach)
  claim result.cluster_of.size == reach.size
  claim is_split(reach, result.cluster_of, result.peaks.size)
  claim are_peaks(reach, result.cluster_of, result.peaks)

  var cluster_of = List<Size>(), peaks = List<Size>()

  // running counts the items that haven't ended, and ending counts them by their reach.
  var running = 0, ending = List.filled(reach.size + 1, 0)
  for turn, until in reach {
    invariant cluster_of.size == turn and ending.size == reach.size + 1
    invariant running == reach[..turn].count(r => r >= turn)
    invariant every at in 0..=reach.size { ending[at] == reach[..turn].count(r => r == at) }

    proof count_splits(reach[..turn], turn)
    running -= ending[turn]
    prove (running == 0) == every earlier in 0..turn { reach[earlier] <= turn }
    if running == 0 { peaks.push(0) }
    running += 1
    ending[until] += 1
    prove running == running_at(reach, turn)

    cluster = peaks.size - 1
    cluster_of.push(cluster)
    peaks[cluster] = max(peaks[cluster], running)
  }

  Clustering { cluster_of, peaks }
}
