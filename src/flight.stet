// A flight that an operator has filed.
import ./route { Route }

pub type Label = Text where not it.is_blank() and it.size <= 200, "must have 1 to 200 bytes"

pub data Flight { label: Label, waypoints: Route }
