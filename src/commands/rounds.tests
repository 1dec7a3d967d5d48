// Importing proofs, and the history that they leave.
import server/scenarios { write_file }
import ../main { output, refusal, send_proof, with_leaflet }

fn refusal_of_proof(rows: Str) -> Text {
  write_file("bad.csv", "page,box,language,text\n{rows}")
  refusal("proof bad.csv")
}

test "every round is remembered" with scenarios {
  with_leaflet(() => {
    _ = send_proof([("Milch", "Vollmilch"), ("2;milk;fr", "3;milk;fr")])
    _ = send_proof([("2;milk;it;Latte 1 l 1.60", "")])
    expect output("history milk") == """
      milk DE
        round 1, page 2: "Milch 1 l 1.60"
        round 2, page 2: "Vollmilch 1 l 1.60"
        round 3, page 2: "Milch 1 l 1.60"
      milk FR
        round 1, page 2: "Lait 1 l 1.60"
        round 2, page 3: "Lait 1 l 1.60"
        round 3, page 2: "Lait 1 l 1.60"
      milk IT
        round 1, page 2: "Latte 1 l 1.60"
        round 3: removed

      """
    expect refusal("history eggs") == "there's no box eggs"
  })
}

test "the same proof again adds no round, however it's encoded or split into files" with scenarios {
  with_leaflet(() => {
    write_file("a.csv", "page;box;language;text\n1;a;de;\"Äpfel\nrot\"\n1;a;fr;x, y\n1;a;it;x\n")
    expect output("proof a.csv").starts_with("Round 2 added.")
    write_file(
      "de.csv",
      "\u{feff}Text,Page,Box,Language,X\r\n\"A\u{308}pfel\r\nrot\",1, a ,DE,7\r\n,,,,\r\n",
    )
    write_file("rest.csv", "page\tbox\tlanguage\ttext\n1\ta\tit\tx\n1\ta\tfr\tx, y\n")
    expect output("proof de.csv rest.csv")
      == "This is the same proof as round 2, so no round was added.\n"
  })
}

test "a proof with a mistake is refused whole" with scenarios {
  with_leaflet(() => {
    expect refusal_of_proof("1,a,de,x\n1,a,fr,x")
      == "the proof has no IT boxes, and a round needs all three languages"
    expect refusal_of_proof("1,a,de,x\n2,a,de,y") == "bad.csv: line 3: box a appears twice in DE"
    expect refusal_of_proof("1,a,en,x")
      == `bad.csv: line 2: the language has to be de, fr or it, not "en"`
    expect refusal_of_proof("1,,de,x") == "bad.csv: line 2: the box has no name"
    expect refusal_of_proof("0,a,de,x") == "bad.csv: page: pages count from 1, on line 2"
    expect refusal_of_proof("1,a,de,\"x") == "bad.csv: a quote isn't closed, on line 2"
  })
}

test "a file without its header is refused, however short it is" with scenarios {
  with_leaflet(() => {
    write_file("short.csv", each("apples;de;4.95;3.95\n", ""))
    expect refusal("request short.csv") == "short.csv: the header has no column box"
    expect refusal("proof proof.csv short.csv") == "short.csv: the header has no column page"
  })
}
