// Runs the real main on a simulated machine. The tests are in end_to_end/, a file for each subject.
import server/scenarios { run_command, start_command }

pub const pantry = """
  ingredient,fat (g),saturates (g),sugars (g),protein (g),salt (g),energy (kJ)
  sugar,0,0,100,0,0,1700
  oil,100,15,0,0,0,3700
  nuts,60,5,0,15,0,2700
  hazelnuts,60,5,0,15,0,2700
  palm oil,100,50,0,0,0,3700
  rapeseed oil,99,7,0,0,0,3700
  cocoa,20,12,1,20,0,1500
  cocoa butter,100,60,0,0,0,3700
  #2 corn,4,1,1,9,0,1500
  salt,0,0,0,0,100,0
  """

pub const spread = """
  Ingredients:
  sugar
  oil
  nuts
  Nutrition per 100 g:
  fat: 36 g
  protein: 1.5 g
  """

// Runs the scene on a machine that has the files "label" and "table".
pub fn with_label(label: Str, nutrients: Str = pantry, scene: fn()) {
  scenarios.run(main, autostart: false, files: [("table", nutrients), ("label", label)], scene)
}

// Returns the first section of the report, which is the verdict.
pub fn verdict_on(claimed: Str) -> Text {
  result = run_command("label table --claim '{claimed}'")
  expect result.exit_code == 0
  result.stdout.cut_text("\n\n").0
}

test "a reader that goes away ends the tool with 141" with scenarios {
  with_label(spread, () => {
    process = start_command("label table")
    process.close_output()
    expect process.wait_for_exit(1m) == 141
  })
}
