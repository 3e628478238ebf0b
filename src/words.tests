expect normalized("\u{a0} In\t PROGRESS\r\n") == "in progress"
expect runs("4th, märz21").map(run => run.text) == ["4", "th", ", ", "märz", "21"]

test "runs cover the text" (text: Text) { expect runs(text).map(run => run.text).join("") == text }
