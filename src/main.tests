// These tests run the real main on a simulated machine. This file has those that span the commands,
// and the helpers for the rest, which are in src/commands/.
import server/scenarios { CommandResult, run_command, start_command }
import ./commands/decks { friends, people }

// Runs a test's commands on a machine that has this deck in a file named "deck".
pub fn with_deck(deck: Str, scene: fn()) {
  scenarios.run(main, autostart: false, files: [("deck", deck)], scene)
}

pub fn refused(exit_code: Int, message: Str) -> CommandResult {
  CommandResult { exit_code, stderr: "balancer: {message}\n" }
}

// Each group has the names of some pictures, as in "Anna, Ben".
pub fn look_alikes(groups: [Str]) -> CommandResult {
  stdout = """
    No question separates these pictures, so some games could never be finished:
      {groups.join("\n  ")}
    Add words that tell them apart, or keep only one picture of each group.

    """
  CommandResult { ..refused(1, "deck: the deck wasn't solved"), stdout }
}

const readme: [u8] = embed "../README.md"

fn is_shown_in_readme(text: Str) -> Bool {
  block = text.lines().map(line => if line.is_empty() { "" } else { "    {line}" }).join("\n")
  readme.contains("\n\n{block}\n\n")
}

test "the README shows the sample deck, and its report" with scenarios {
  expect is_shown_in_readme(people)
  with_deck(people, () => { expect is_shown_in_readme(run_command("report deck").stdout) })
}

// This also gives the runs with damaged input a deck that has every part of the format.
test "the README's commands work on the sample deck" with scenarios {
  (command, line) = each(
    ("report deck", "Needed, however ties are broken: hat, glasses."),
    ("report deck --without earrings", "12 pictures, 11 words, 8 different questions."),
    ("suggest deck earrings", "'earrings' is optional. Any one of these changes helps:"),
    ("advise deck --no hat --rival-yes hat --rival-yes young", "Best to ask: bald."),
  )
  with_deck(people, () => {
    result = run_command(command)
    expect result.exit_code == 0 and result.stdout.lines().has(line)
  })
}

test "output that can't be written is an error" with scenarios {
  with_deck(friends, () => {
    process = start_command("report deck")
    process.close_output()
    expect process.wait_for_exit(1m) == 3
  })
}

// test/memory.sh has the runs that reach their limit, since a simulated machine takes no memory.
test "every command takes a memory limit, which changes no answer" with scenarios {
  command = each("report deck", "suggest deck hat", "advise deck --yes hat", "practice deck")
  with_deck(friends, () => {
    result = run_command("{command} --memory {each(100, 1_000_000)}")
    expect result.exit_code == 0 and result == run_command(command)
  })
}

test "a memory limit has to be a whole number in its range" with scenarios {
  command = each("report deck", "suggest deck hat", "advise deck", "practice deck")
  limit = each("99", "1000001", "0", "-100", "100.5", "1e3", "1,000", "500MB", "''", "")
  with_deck(friends, () => {
    result = run_command("{command} --memory {limit}")
    expect result.exit_code == 2 and result.stdout == "" and result.stderr.contains("--memory")
  })
}
