// These tests run the real main on a simulated machine.
import server/scenarios { CommandResult, run_command }

// Runs a test's commands on a machine that has this deck in a file named "deck".
fn with_deck(deck: Str, scene: fn()) {
  scenarios.run(main, autostart: false, files: [("deck", deck)], scene)
}

fn refused(exit_code: Int, message: Str) -> CommandResult {
  CommandResult { exit_code, stderr: "balancer: {message}\n" }
}

test "a report" with scenarios {
  with_deck("Anna: hat\nBen: beard\nCleo:\n", () => {
    stdout = """
      3 pictures, 2 words, 2 different questions.
      With best play, the first player wins 7/9 (78%) and the second 2/9 (22%).
      The first player's advantage is 5/9 (56%).
      Best opening: hat, beard.

      """
    expect run_command("report deck") == CommandResult { stdout }
  })
}

test "a deck that can't be read is refused" with scenarios {
  with_deck("words: hat\nAnna: hta\n", () => {
    expect run_command("report deck")
      == refused(2, "deck: line 2: 'hta' isn't on the 'words:' line")
    expect run_command("report other") == refused(2, "other: no such file or folder")
  })
}

test "look-alikes are reported, and nothing is solved" with scenarios {
  with_deck("Anna: hat\nBen:\nCleo: hat\n", () => {
    stdout = """
      No question separates these pictures, so some games could never be finished:
        Anna, Cleo
      Add words that tell them apart, or keep only one picture of each group.

      """
    expect run_command("report deck")
      == CommandResult { ..refused(1, "deck: the deck wasn't solved"), stdout }
  })
}
