// A year of 200 launches a day on a server of 256 MB. README.md says how to run it.
import /test/many_records

fn main() { many_records.fly_many(73_000) }
