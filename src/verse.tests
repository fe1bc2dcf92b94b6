// Whole games with --verse. How its lines are set on a page is in page.tests.
import server/scenarios { run_command, write_file }
import ./testing/sitting { Sitting, on_machine, up }
import ./testing/texts { tyger }

const tyger_file = "{tyger[..4].join("\n")}\n\n{tyger[4..].join("\n")}\n"

test "a poem keeps its lines with --verse, and its bookmark counts those pages" with scenarios {
  on_machine(() => {
    write_file("tyger.txt", tyger_file)
    var first = Sitting("tyger.txt --verse")
    expect first.shows("0 of 38 words") and first.page_lines() == tyger[..7]
    first.press("pr")
    _ = first.finish()
    first.press("\r")
    expect first.shows("Page 2   0 of 7 words") and first.shows("A thread has come loose")
    expect first.page_lines() == tyger[7..]
    first.press("p")
    [total, bookmark] = first.quit() else panic("two lines are printed")
    expect total.starts_with("You read 38 words in ")
    expect bookmark == "Your bookmark is at page 2 of 2."

    var again = Sitting("tyger.txt --verse")
    expect again.shows("Page 2   0 of 7 words")

    var refilled = Sitting("tyger.txt")
    expect refilled.shows("Page 1   0 of 45 words") and not refilled.shows("best")
    expect refilled.page_lines()[0] == "Tyger Tyger, burning bright, In the forests of the"
  })
}

test "--verse goes before or after the file, counts for --page and works with the essay"
    with scenarios {
  on_machine(() => {
    write_file("tyger.txt", tyger_file)
    for arguments in [
      "--verse --page 2 tyger.txt",
      "tyger.txt --verse --page 2",
      "--page 2 --verse tyger.txt",
    ] {
      var sitting = Sitting(arguments)
      expect sitting.shows("Page 2   0 of 7 words")
    }

    refused = run_command("--verse --page 3 tyger.txt")
    expect refused.exit_code == 1 and refused.stderr == "speck: the text ends on page 2\n"
    expect run_command("tyger.txt --verse=yes").exit_code == 2
    expect run_command("--help").stdout.contains("--verse ")

    var sitting = Sitting("--verse")
    expect sitting.shows("Page 1   0 of 68 words")
  })
}

test "games with and without --verse leave each other's bookmark and bests alone" with scenarios {
  on_machine(() => {
    // This is one page of prose, or two of verse.
    write_file("lines.txt", "a\n".repeat(8))
    var prose = Sitting("lines.txt"), verse = Sitting("lines.txt --verse")
    slow = prose.finish(is_slow: true)
    fast = verse.finish()
    expect fast > slow and not verse.shows("best")
    expect prose.quit().last() == "Your bookmark is at page 1 of 1."
    expect verse.quit().last() == "Your bookmark is at page 2 of 2."

    var next_prose = Sitting("lines.txt"), next_verse = Sitting("lines.txt --verse")
    expect next_prose.list() == ["1 of 1 pages finished", "> Page 1 {slow} a minute bookmark"]
    expect next_verse.list()
      == ["1 of 2 pages finished", "Page 1 {fast} a minute", "> Page 2 bookmark"]
    next_verse.press("{up}\r")
    expect next_verse.shows("Page 1   0 of 7 words") and next_verse.shows("Your best: {fast} a")
  })
}
