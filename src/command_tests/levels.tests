// What `levels` prints.
import server/scenarios { CommandResult, run_command }
import ../main { shower, with_tool }

test "levels prints each hour's level, from a file or standard input" with scenarios {
  stdout = """
    time,litres
    2020-02-29T22:00,5.000
    2020-02-29T23:00,0.000
    2020-03-01T00:00,2.700
    2020-03-01T01:00,15.000

    """
  options = "--roof 50 --use 240 --tank 15"
  with_tool(() => {
    expect run_command("levels shower.csv {options}") == CommandResult { stdout }
    from_spreadsheet = "\u{feff}" + shower.replace("\n", "\r\n")
    expect run_command("levels - {options}", input: from_spreadsheet) == CommandResult { stdout }
  })
}
