// Splits the turns into clusters of linked overlaps, and finds each one's busiest moment.

pub data Clustering {
  cluster_of: List<Size>,  // For each turn, its cluster. They're numbered in order of time.
  peaks: List<Size>,       // For each cluster, the most items that run at once.
}

pub fn Clustering.new(reach: [Size]) -> Clustering {
  var cluster_of = List<Size>(), peaks = List<Size>()

  // running counts the items that haven't ended, and ending counts them by their reach.
  var running = 0, ending = List.filled(reach.size + 1, 0)
  for turn, until in reach {
    running -= ending[turn]
    if running == 0 { peaks.push(0) }
    running += 1
    ending[until] += 1

    cluster = peaks.size - 1
    cluster_of.push(cluster)
    peaks[cluster] = max(peaks[cluster], running)
  }

  Clustering { cluster_of, peaks }
}
