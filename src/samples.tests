// The real lists that several tests draw.

pub const example_stars: Str = embed "../example/stars.csv"
pub const example_figures: Str = embed "../example/figures.txt"
pub const example_targets: Str = embed "../example/targets.csv"
pub const messier: Str = embed "../test/messier.csv"
