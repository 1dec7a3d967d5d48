// The leaflet's file stays whole, whatever fails and however many commands run at once.
import server/scenarios {
  CommandResult, check_all_or_nothing, check_concurrent, read_file, run_command, write_file,
}
import ../main { first_proof, output, refusal, request, send_proof, with_leaflet }

test "a file that isn't a leaflet is left alone" with scenarios {
  with_leaflet(() => {
    expect run_command("proof.csv proof proof.csv") == CommandResult {
      exit_code: 1,
      stderr: "leaflet: the first argument isn't a leaflet's file, or it's damaged\n",
    }

    expect read_file("proof.csv") == first_proof
    expect run_command("x history milk")
      == CommandResult { exit_code: 2, stderr: "leaflet: \"x\": no such file or folder\n" }
  })
}

test "a damaged leaflet is refused, even if it could still be read" with scenarios {
  with_leaflet(() => {
    _ = output(request("apples;de;4.95;3.95"))
    saved = scenarios.read_file_bytes("w") else panic("the leaflet was saved")
    write_file(
      "w",
      each(saved.replace("3.95", "3.85"), saved.replace("apples", "appoes"), copy saved[..3]),
    )
    expect refusal("proof proof.csv")
      == "the first argument isn't a leaflet's file, or it's damaged"
  })
}

test "whatever fails, a round is added whole or not at all" with scenarios {
  with_leaflet(() => {
    write_file("next.csv", first_proof.replace("1.60", "1.50"))
    check_all_or_nothing("w proof next.csv", reads: ["w history milk"])
  })
}

test "whatever fails, requests are filed once or not at all" with scenarios {
  with_leaflet(() => {
    command = request("milk;de;Milch;Bio Milch\nmilk;de;1.60;1.50")
    check_all_or_nothing("w {command}", reads: ["w corrections"])
  })
}

test "whatever fails, approvals come back all together or not at all" with scenarios {
  with_leaflet(() => {
    _ = output("approve milk")
    _ = send_proof([("1.60", "1.50")])
    _ = send_proof([])
    check_all_or_nothing("w reapprove", reads: ["w checklist"])
  })
}

table Concurrent | command: Str {
  proof          | "w proof next.csv"
  request        | "w request requests.csv"
  approve_apples | "w approve apples"
  approve_milk   | "w approve milk"
  reapprove      | "w reapprove"
  checklist      | "w checklist"
}

test "two commands at once act as if one ran after the other" (
  first: Concurrent,
  second: Concurrent,
) with scenarios {
  set_time_limit(120s)
  with_leaflet(() => {
    _ = output("approve milk --language de")
    _ = send_proof([("Milch", "Rahm")])
    _ = send_proof([])
    write_file("next.csv", first_proof.replace("Milch", "Vollmilch"))
    _ = request("milk;de;Milch;Vollmilch")
    check_concurrent(first.command, second.command, reads: ["w checklist"])
  })
}
