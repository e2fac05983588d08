fn main() { Console.print("Eleven Who Know Each Other") }
