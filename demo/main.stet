// A program that uses the package to plan a tasting. Each taster tries every tea, and each tea is
// served once in every round, so no tea gains from its place in the order.
import latin { Sample }
import random

fn print_plan(title: Str, plan: Sample<Text>) {
  Console.print("{title} ({plan.distribution.label}):")
  for taster, teas in plan.square.rows() {
    Console.print("  taster {taster}:  {teas.map(tea => tea.pad_end(8)).join("").trim_end()}")
  }
}

fn main() {
  var rng = random.new(2027)  // For a new plan on each run, seed it from Random.bytes(8).
  teas: List<Text> = ["Assam", "Ceylon", "Keemun", "Oolong", "Sencha"]
  print_plan("A new plan", latin.draw(teas, edit rng))

  var served: List<List<Text>> = [
    ["Assam", "Ceylon", "Keemun", "Oolong", "Sencha"],
    ["Sencha", "Keemun", "Assam", "Ceylon", "Oolong"],
  ]

  print_plan("A plan that keeps the first two tasters", latin.complete(teas, served, edit rng))

  served[1].swap(1, 2)
  _ = latin.complete(teas, served, edit rng) catch refusal {
    Console.print("After a mix-up, {refusal}")
  }

  // No shuffle of a cyclic square of odd order has any 2 by 2 subsquares, but the walk's do.
  numbers = List.filled_by(31, i => i)
  cyclic = latin.Square.of(numbers, numbers.map(row => numbers.map(column => (row + column) % 31)))
  walked = latin.draw(numbers, edit rng).square
  Console.print("2 by 2 subsquares at order 31, where about {31 * 30 / 4} is typical:")
  Console.print("  {cyclic.count_2x2_subsquares()} in the cyclic square")
  Console.print("  {walked.count_2x2_subsquares()} in a drawn one")
}
