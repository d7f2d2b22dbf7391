// Decaying tones, measured in samples so that the math needs no sample rate.

import ./complex { Complex, polar }

// The curve e^(-decay n) e^(i angle n), for sample n. The angle is in radians.
pub data Tone { decay: F64, angle: F64 }

// A tone with a loudness and a phase. Its samples are the real part of weight times the tone.
pub data Mode { tone: Tone, weight: Complex }

// The factor that takes the tone from one sample to the next.
pub fn Tone.pole(self) -> Complex { polar((-@decay).exp(), @angle) }
