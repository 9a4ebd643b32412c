// Measured colors, in the CIELAB coordinates that a spectrophotometer reports.
import json { Json }

pub type Hundredths = Decimal(2)
pub type Lightness = Hundredths where 0 <= it <= 100
pub type Opponent = Hundredths where -200 <= it <= 200

// L* runs from black to white, a* from green to red, and b* from blue to yellow.
pub data Reading { l: Lightness, a: Opponent, b: Opponent }
pub Reading is Json
