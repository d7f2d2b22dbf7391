// Finds where the drum was struck. Every tone starts there, and none could fit silence before it.

// Returns the foot of the first rise to a tenth of the peak.
pub fn find_onset(samples: [F32]) -> Size {
  claim result <= samples.size

  var peak = F32(0)
  for sample in samples { peak = max(peak, sample.abs()) }

  var onset: Size = samples.find_where(sample => F64(sample.abs()) >= 0.1 * F64(peak)) else return 0

  // A sudden jump has no foot, and starting even one sample early would spoil every tone's fit.
  while onset > 0 and 0.25 <= samples[onset - 1] / samples[onset] < 1.0 { onset -= 1 }

  onset
}
