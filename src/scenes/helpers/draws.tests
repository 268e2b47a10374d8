// Small types that drawn tests share. With so few values, their steps often meet.

// How many versions or revisions old the one is that someone works from.
pub type Lag = Int where 0 <= it <= 2

// Outlets that neither sample house has.
pub type ExtraOutlet = oven | tv | washer
