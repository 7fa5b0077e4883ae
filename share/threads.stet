// The screw threads on rings, telescopes and cameras.

// The diameter is in whole millimeters, and is only for drawing.
pub table ThreadSize | label: Str      | diameter: Int {
  c_mount            | "C-mount"       | 25
  m28_5              | "M28.5×0.6"     | 28
  m42                | "M42×0.75"      | 42
  m42_coarse         | "M42×1"         | 42
  m43                | "M43×0.75"      | 43
  m48                | "M48×0.75"      | 48
  sct                | "SCT 2-inch"    | 51
  m52                | "M52×0.75"      | 52
  m54                | "M54×0.75"      | 54
  m54_coarse         | "M54×1"         | 54
  m56                | "M56×0.75"      | 56
  m56_coarse         | "M56×1"         | 56
  inch_2_4           | "2.4-inch"      | 61
  m63                | "M63×1"         | 63
  m68                | "M68×1"         | 68
  inch_2_7           | "2.7-inch"      | 69
  m72                | "M72×1"         | 72
  m82                | "M82×1"         | 82
  sct_3_25           | "SCT 3.25-inch" | 83
  sct_3_28           | "SCT 3.28-inch" | 83
  m92                | "M92×1"         | 92
}

pub type Gender = male | female

pub data Thread { size: ThreadSize, gender: Gender }

pub fn Thread.label(self) -> Text { "{@size.label} {@gender.name}" }

// The only thread that screws onto this one.
pub fn Thread.mate(self) -> Thread {
  Thread { size: @size, gender: if @gender is :male { :female } else { :male } }
}

pub fn Thread.screws_onto(self, other: Thread) -> Bool {
  claim result == (@size == other.size and @gender != other.gender)

  self == other.mate()
}
