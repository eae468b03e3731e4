// Compares the player and the trials with a plain model, which works on letters, tries the layers
// from the top, and lets time pass in ticks of 100ms. It calls nothing of theirs.
import ./binding { Binding }
import ./helpers {
  Letter, Mode, Plugin, Rule, acting_in, editor_with, loser_in, runner_in, sequence_of,
  without_repeats,
}
import ./keys
import ./player
import ./report

type Ticks = Int where 0 <= it <= 6
data Move { letter: Letter, pause: Ticks }

const timeout_ticks = 5

// `queue` is the waiting keys, of which the first `fed` came from remappings. A sent key is a
// capital, which only the base reads as its letter.
data Model { rules: List<Rule>, mode: Mode = :normal, queue: Text = "", fed: Int = 0 }

type Verdict = hold | text | rule(Rule)

fn Model.verdict(self, is_late: Bool) -> Verdict {
  if @queue.is_empty() { return :hold }
  for plugin in Plugin.all {
    own = acting_in(@rules, @mode).filter(rule => rule.plugin == plugin)
    words = own.map(rule => rule.word.letters())
    seen: Text = if plugin is :core { @queue.lower_ascii() } else { @queue }
    if not is_late and words.any(word => word != seen and word.starts_with(seen)) { return :hold }

    for size in reverse 1..=min(3, @queue.size) {
      if words.find(seen[..size]) is some(index) { return :rule(own[index]) }
    }
  }

  :text
}

fn Model.remove(edit self, count: Int) -> Text {
  taken = @queue[..count].lower_ascii()
  @queue = copy @queue[count..]
  @fed = max(@fed - count, 0)
  taken
}

// Returns who took which keys.
fn Model.apply(edit self, verdict: Verdict) -> Text {
  :rule(rule) = verdict else return "text {@remove(1)}"
  taken = @remove(rule.word.letters().size)
  match rule.effect {
    :stay => {}
    :switch(mode) => @mode = mode
    :feed(word) => {
      @queue = word.letters() + @queue
      @fed += word.letters().size
    }
    :send(word) => {
      @queue = word.letters().upper_ascii() + @queue
      @fed += word.letters().size
    }
  }

  "{rule.plugin.name} {taken}"
}

// Whether fed keys are still coming after far more steps than these small rules could need.
fn Model.runs_away(self, is_late: Bool) -> Bool {
  var trial = copy self
  for _ in 0..300 {
    verdict = trial.verdict(is_late)
    if verdict is :hold { return false }
    _ = trial.apply(verdict)
    if trial.fed == 0 { return false }
  }

  true
}

// The spec doesn't say how soon a runaway is stopped, so that's read from the player's log, and the
// model checks that it really was one.
fn Model.settle(edit self, tick: Int, is_late: Bool, edit log: Deque<Text>) {
  loop {
    verdict = @verdict(is_late)
    if verdict is :hold { return }

    entry = log.pop_front() else "nothing"
    if entry.contains("stopped") and verdict is :rule(rule) and rule.effect is :feed(_) | :send(_) {
      expect @runs_away(is_late)
      expect entry == "{tick * 100} stopped {@remove(max(@fed, rule.word.letters().size))}"
    } else {
      expect entry == "{tick * 100} {@apply(verdict)}"
    }
  }
}

fn check_against_model(rules: [Rule], moves: [Move]) {
  loaded = editor_with(rules)
  lines = moves.map(move => "press {move.letter.name};wait {move.pause * 100}ms").join(";")
  played = player.play(loaded.keymap, loaded.timeout, sequence_of(lines)).history

  var log = Deque<Text>()
  for step in played.steps {
    taker: Text = match step.event {
      :pressed(_) | :held | :timed_out => continue
      :passed => "text"
      :fired(binding) => binding.plugin
      :stopped(_, _) => "stopped"
    }

    log.push_back("{step.time.ms()} {taker} {keys.written(played.keys(step.taken))}")
  }

  var model = Model { rules }, tick = 0
  for move in moves {
    model.queue.add(move.letter.name)
    model.settle(tick, false, edit log)
    for idle in 1..=move.pause {
      tick += 1
      model.settle(tick, idle >= timeout_ticks, edit log)
    }
  }

  expect log.is_empty()
  expect played.mode() == model.mode.name
  expect keys.written(played.keys(played.waiting)) == model.queue.lower_ascii()
}

test "the player agrees with the model, whichever way round the bindings are loaded" (
  rules: List<Rule>,
  moves: List<Move>,
) {
  distinct = without_repeats(rules)
  check_against_model(distinct, moves.first_items(20))
  check_against_model(distinct.reversed(), moves.first_items(20))
}

// Generated rules seldom lead back to each other, so this tries each small pair that could.
test "the player agrees with the model on every small pair of remappings" {
  letters: [Letter; 2] = [:a, :b]
  var words = List<helpers.Word>()
  for x in letters {
    words.push(:one(x))
    for y in letters { words.push(:two(x, y)) }
  }

  words.append([:three(:a, :b, :b), :three(:b, :a, :b)])
  moves = [
    Move { letter: :a, pause: 1 },
    Move { letter: :b, pause: 5 },
    Move { letter: :a, pause: 5 },
  ]
  var rules = List<Rule>()
  for word in words {
    for fed in words {
      rules.push(Rule { plugin: :mine, mode: :normal, word, effect: :feed(fed) })
    }
  }

  for first in rules {
    for second in rules { check_against_model(without_repeats([first, second]), moves) }
  }
}

test "the player agrees with the model when the base's remappings both feed and send" {
  words: List<helpers.Word> = [:one(:a), :one(:c), :two(:a, :b), :two(:c, :b), :two(:b, :a)]
  effects = words.flat_map(word => [helpers.Effect.feed(word), :send(word)])
  start = Rule { plugin: :core, mode: :normal, word: :one(:c), effect: each(effects) }
  way_out = Rule { plugin: :mine, mode: :normal, word: :two(:a, :b), effect: :stay }
  for first in effects {
    for second in effects {
      rules = [
        start,
        way_out,
        Rule { ..start, word: :two(:c, :b), effect: first },
        Rule { ..start, word: :two(:a, :b), effect: second },
      ]

      check_against_model(rules, [
        Move { letter: :c, pause: 5 },
        Move { letter: :c, pause: 0 },
        Move { letter: :b, pause: 5 },
      ])
    }
  }
}

fn rule_name(rule: Rule) -> Text {
  "{rule.plugin.name} {rule.mode_word()} {rule.word.letters()}"
}

fn name_of(binding: Binding) -> Text {
  "{binding.plugin} {binding.mode} {keys.written(binding.keys)}"
}

// Returns the winner among the rules that are below the taker and at least as long.
fn Model.loser(self, taker: Rule) -> Rule? {
  rules = @rules.filter(rule => {
    Int(rule.plugin) > Int(taker.plugin) and rule.word.letters().size >= taker.word.letters().size
  })

  rivals = Model { ..self, rules }
  if rivals.verdict(is_late: true) is :rule(next) { next } else { none }
}

// Returns each rule that runs in a trial and what loses to it, or none if the trial doesn't end.
fn trial_of(rules: [Rule], tried: Rule, mode: Mode) -> List<(Rule, Rule?)>? {
  var model = Model { rules, mode }, takers = List<(Rule, Rule?)>()
  letters = tried.word.letters()
  for pressed in 0..=letters.size {
    is_late = pressed == letters.size
    if not is_late { model.queue.add(letters[pressed..pressed + 1]) }
    loop {
      verdict = model.verdict(is_late)
      if verdict is :hold { break }
      if verdict is :rule(rule) { takers.push((rule, model.loser(rule))) }
      if takers.size > 300 { return none }
      _ = model.apply(verdict)
    }
  }

  takers
}

fn check_trials(rules: [Rule]) {
  var expected = List<Text>(), runs = List<(Text, Text)>(), runaways = List<Text>()
  for tried in helpers.written_out(rules).sorted_by(rule => (Int(rule.plugin), rule_name(rule))) {
    mode = tried.mode else panic("it's written out")
    own_keys = Model { rules, mode, queue: tried.word.letters() }
    if tried.effect is :stay | :switch(_) or own_keys.verdict(true) != :rule(tried) { continue }

    name = rule_name(tried)
    takers = trial_of(rules, tried, mode) else {
      runaways.push(name)
      continue
    }

    for (taker, _) in takers { runs.push((rule_name(taker), name)) }
    for (taker, loser) in takers {
      if taker.plugin != tried.plugin and loser is some(lost) {
        expected.push("{name} by {rule_name(taker)} from {rule_name(lost)}")
        break
      }
    }
  }

  loaded = editor_with(rules)
  found = report.findings(loaded.keymap, loaded.timeout)
  expect found.filter(row => row.kind() is :runaway).map(row => name_of(row.binding)) == runaways
  diverted = found.filter(row => row.kind() is :diverted).map(row => {
    "{name_of(row.binding)} by {name_of(row.culprit)} from {loser_in(row).map(name_of) else "none"}"
  })

  expect diverted == expected

  // The model doesn't say what runs before a runaway is stopped.
  for row in found.filter(row => row.kind() is :hidden) {
    runner = runner_in(row).map(name_of)
    if runner is some(name) and runaways.has(name) { continue }
    expect runner == runs.first_where(run => run.0 == name_of(row.binding)).map(run => run.1)
  }
}

test "the report's trials agree with the model" (rules: List<Rule>) {
  check_trials(without_repeats(rules))

  // In one mode they meet more often.
  check_trials(without_repeats(rules.map(rule => Rule { ..rule, mode: :normal })))
}
