must be proved

fn main() {}
