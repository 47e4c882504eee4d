// Checks from one place, so the compiler inlines the check into the loop.

import ./run { Run }

fn main() { Console.print(Run.given().play()) }
