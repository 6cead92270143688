// Runs the package at the sizes that README.md speaks of, and prints how long each took.
import analogy { Example }
import random
import tasks
import /bench/harness { random_word, timed }

fn zeros(count: Size) -> Text { "0".repeat(count) }

fn main() {
  var rng = random.new(1)
  (x, y) = (random_word(edit rng, 500), random_word(edit rng, 500))
  timed("sequences of 1,000 symbols", () => {
    solutions = analogy.solve_text("{x}A{y}", "{x}B{y}", "<{x}A{y}>")
    solutions.map(solution => solution.fourth) == ["<{x}B{y}>"]
  })

  // The four dashes can go anywhere among 32 symbols, which makes 36 choose 4 ways.
  timed("58,905 tied solutions", () => {
    solutions = analogy.solve_text("abcde", "a-b-c-d-e", x[..32].upper_ascii())
    solutions.size == 58_905 and Set.of(solutions.map(solution => solution.fourth)).size == 58_905
  })

  // Two examples agree on one output, and the third has those ties, which all have rank 2.
  timed("the best of 58,906 candidates", () => {
    input = x[..32].upper_ascii()
    plain = Example<Text> { input: "abcde", output: "abcde!" }
    store = [plain, plain, Example<Text> { input: "abcde", output: "a-b-c-d-e" }]
    decision = analogy.decide_text(store, input, top: 1)
    decision.answer == :accepted("{input}!")
      and decision.candidates.size == 1
      and analogy.predict_text(store, input, top: 2).size == 58_906
  })

  // A run of one symbol can be cut almost anywhere, and the search follows every such cutting.
  timed("a run of 250 zeros", () => {
    solutions = analogy.solve_text("a{zeros(250)}c", "a{zeros(190)}c", zeros(190))
    solutions.map(solution => solution.fourth) == [zeros(130)]
  })

  // With ties as well, this would take minutes to get to its `max_solutions`.
  timed("a search that's stopped after a second", () => {
    (first, second, third) = ("xya{zeros(240)}c", "x-y-a{zeros(180)}c", "ABCDEFGHIJKL{zeros(180)}")
    limits = tasks.Limits { cpu: :total(1s), memory: 256 << 20 }
    _ = tasks.isolated(
      limits: limits,
      () => analogy.solve_text(first, second, third, max_solutions: 1000),
    ) catch tasks.StopReport(_) {
      return true
    }

    false
  })

  var examples = List<Example<Text>>()
  for _ in 0..100_000 {
    input = random_word(edit rng, 10)
    examples.push(Example { output: "{input}-2", input })
  }

  timed("a prediction from 100,000 examples", () => {
    analogy.predict_text(examples, "lighthouse").map(candidate => candidate.output)
      == ["lighthouse-2"]
  })

  // Here every example is equally close, so all of them vote.
  timed("100,000 votes", () => {
    analogy.predict_text(examples, "0123456789").map(candidate => candidate.votes.size) == [100_000]
  })

  // So are these, and each has 496 solutions for this input.
  dashed = examples.map(example => Example<Text> {
    input: example.input,
    output: "{example.input[..3]}-{example.input[3..6]}-{example.input[6..]}",
  })

  timed("refusing 50 million votes", () => {
    _ = analogy.predict_text(
      dashed,
      "0123456789".repeat(3),
      max_votes: 100_000,
    ) catch analogy.TooManyVotes(_) {
      return true
    }

    false
  })
}
