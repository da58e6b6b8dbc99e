// Site files, and their mistakes.
import server/scenarios { CommandResult, run_command }
import /src/helpers { Few }
import /src/main { with_tool }
import ./command { file_refusal, run_site }

test "a file that spells out a ring gives exactly the ring's run" (
  meters: Few,
  collectors: Few,
  most_overlap: Few,
  seed: u64,
) with scenarios {
  overlap = min(most_overlap, collectors)
  var site = ""
  for collector in 0..collectors { site.add("collector c{collector}\n") }
  for meter in 0..meters {
    names = List.filled_by(overlap, seat => "c{(meter + seat) % collectors}")
    site.add("meter m{meter} {names.join(" ")}\n")
  }

  ring = "--meters {meters} --collectors {collectors} --overlap {overlap}"
  with_tool(() => {
    for output in ["--trace", "--csv"] {
      options = "{output} --ticks 25 --wrap 3 --buffer 2 --interval 3 --crash 5 --seed {seed}"
      expect run_site(site, options)
        == CommandResult { stdout: run_command("{ring} {options}").stdout }
    }
  })
}

test "a site's names and each meter's own settings are in every output" with scenarios {
  site = """
    collector north
    collector south
    meter pump north south wrap=3 buffer=1
    meter well south north wrap=3 buffer=1
    """
  with_tool(() => {
    for output in ["--trace", "--csv"] {
      options = "{output} --ticks 60 --loss 60 --crash 3"
      ring = run_command("{options} --meters 2 --collectors 2 --wrap 3 --buffer 1").stdout
      renamed = ring
        .replace("m0", "pump")
        .replace("m1", "well")
        .replace("c0", "north")
        .replace("c1", "south")
      expect run_site(site, options).stdout.words().list() == renamed.words().list()
    }
  })
}

test "a site file that's wrong is refused, with its name and its first wrong line" with scenarios {
  with_tool(() => {
    expect run_site("collector north\n\nmeter pump south\nmeter", "--trace")
      == file_refusal("line 3: 'south' isn't declared on an earlier line")
    expect run_site("collector north\n", "") == file_refusal("the site has no meter")
    expect run_site("collector hub\n# meter pump hub\n", "")
      == file_refusal("the site has no meter")
    expect run_command("--site other.txt") == file_refusal("no such file or folder", "other.txt")
  })
}

test "bytes that aren't UTF-8 are a mistake only outside a comment" with scenarios {
  with_tool(() => {
    expect run_site(concat(["collector a\nmeter b a # ", [0xfc]]), "--ticks 1").exit_code == 0
    expect run_site(concat(["collector a\nmeter b", [0xfc], " a"]), "").stderr.contains("line 2: ")
  })
}
