// Every proper name in the story. The robot knows one while it holds any of its `sources`.
// Otherwise it says the `stand_in`, or the `opener` at the start of a sentence.
import ./memories { Memory }

pub table Name | spelling: Str | stand_in: Str   | opener: Str     | sources: [Memory] {
  friend       | "Ilse"        | "someone"       | "Someone"       | [:glove, :letter]
  robot        | "Tuppence"    | "something"     | "Something"     | [:own_name, :letter]
  crater       | "Orison"      | "the crater"    | "The crater"    | [:map]
  base         | "Halcyon"     | "the base"      | "The base"      | [:map, :sign]
  company      | "Corvane"     | "the company"   | "The company"   | [:order, :ledger]
  other_robot  | "Brindle"     | "the other one" | "The other one" | [:wreck]
}
