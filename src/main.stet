// Teaches clerks inside a practice copy of their entry program.

fn main() {}
