// Which spellings name the same region.
import json
import random
import server/scenarios { Peers, run_command, write_file }
import ../main { run_appeal, with_appeal }
import ./fake_services { Services }
import ./inputs { cleared_gift_from, write_acme_for_munich }
import ./old_journals { write_appeal_with_ascii_regions }
import ./outputs { report_rows }

with scenarios
with Peers = Services.new()

test "a region matches in any case, with spaces around it, and however its accents are written" {
  with_appeal(() => {
    write_file(
      "sponsors.json",
      `[{"name":"Acme","cap_cents":10000,"offers":[{"regions":["München","North "]}]},`
        + `{"name":"Newco","cap_cents":10000,"offers":[{"first_time_only":true}]}]`,
    )
    last = cleared_gift_from("f", 700, "North")
    feed = cleared_gift_from("a", 1000, "MÜNCHEN")
      + cleared_gift_from("b", 2000, " north")
      + cleared_gift_from("c", 300, "Mu\u{308}nchen")
      + cleared_gift_from("d", 500, "Munchen")
      + cleared_gift_from("e", 600, "No rth")
      + last.replace(`"region"`, `"first_time":null,"region"`)
      + last
    expect run_command(run_appeal, input: feed).exit_code == 0
    expect report_rows() == [
      "a,1000,cleared,final,sent,1000,0",
      "b,2000,cleared,final,sent,2000,0",
      "c,300,cleared,final,sent,300,0",
      "d,500,cleared,final,sent,0,0",
      "e,600,cleared,final,sent,0,0",
      "f,700,cleared,final,sent,700,0",
    ]
  })
}

// A part of a region's name, the ways to write it, and something like it that isn't the same.
table Syllable | spellings: Str          | lookalike: Str {
  plain        | "u,U"                   | "ü"
  umlaut       | "ü,Ü,u\u{308},U\u{308}" | "u"
  acute        | "é,É,e\u{301},E\u{301}" | "è"
  sharp_s      | "ß,ẞ,SS"                | "s"
  greek        | "σ,ς,Σ"                 | "s"
  cyrillic     | "й,Й,и\u{306},И\u{306}" | "и"
  two_words    | "a b,A B,a B"           | "ab"
  one_space    | "c d,C D"               | "c  d"
}

type Syllables = List<Syllable> where 1 <= it.size <= 4

// Writes a name in any of its ways, with a lookalike in place of the syllable at `wrong_at`.
fn spell(name: [Syllable], edit rng: random.Rng, wrong_at: Int? = none) -> Text {
  margins = ["", "", " ", " \t", "\r\n", "\u{a0}", "\u{3000}"]
  var text = copy margins[rng.below(margins.size)]
  for at, syllable in name {
    spellings = syllable.spellings.split(',').list()
    text += if wrong_at == at { syllable.lookalike } else { spellings[rng.below(spellings.size)] }
  }

  text + margins[rng.below(margins.size)]
}

test "a gift gets a regional match just when it names the region, however either is spelled" (
  name: Syllables,
  seed: u64,
) {
  with_appeal(() => {
    var rng = random.new(seed)
    offers = "[\{\"regions\":[\"Elsewhere\",{json.quote(spell(name, edit rng))}]}]"
    write_file("sponsors.json", `[{"name":"Acme","cap_cents":100,"offers":` + offers + "}]")
    var feed = cleared_gift_from("same", 1, spell(name, edit rng))
    var expected: List<(Text, Int)> = [("same", 1)]
    for at in 0..name.size {
      feed += cleared_gift_from("other{at}", 1, spell(name, edit rng, wrong_at: at))
      expected.push(("other{at}", 0))
    }

    expect run_command(run_appeal, input: feed).exit_code == 0
    expect Peers.told() == expected.sorted()
    expect report_rows() == expected.map(((id, cents)) => "{id},1,cleared,final,sent,{cents}")
  })
}

test "an appeal compares regions to its end as it did when it began" {
  is_earlier = each(true, false)
  with_appeal(() => {
    if is_earlier { write_appeal_with_ascii_regions() } else { write_acme_for_munich() }

    var feed = cleared_gift_from("a", 1000, "MÜNCHEN") + cleared_gift_from("b", 1000, "München")
    for next in [cleared_gift_from("c", 400, "MÜNCHEN"), cleared_gift_from("d", 800, "München")] {
      feed += next
      expect run_command(run_appeal, input: feed).exit_code == 0
    }

    matches = report_rows().map(row => copy row.cut_last(',').1 else "")
    if is_earlier {
      expect matches == ["0", "1000", "0", "500"] and Peers.told() == [("c", 0), ("d", 500)]
      expect Peers.letters.keys() == ["thanks-c", "thanks-d"]
    } else {
      expect matches == ["1000", "500", "0", "0"]
      expect Peers.told() == [("a", 1000), ("b", 500), ("c", 0), ("d", 0)]
    }
  })
}
