import system { FakeEnv, FakeLog, FakeStdout }

fn output(arguments: List<Text>) -> Text {
  var stdout = FakeStdout.new()
  code = with Console = edit stdout, Log = FakeLog.new(), Env = FakeEnv { arguments } { main() }
  expect code == 0
  stdout.out.utf8_lossy()
}

test "the samples find their titles" {
  expect output([]) == """
    bj: [北京]  [北京]大学  [背景]音乐
    北jingdx: [北京大学]
    hang: [杭]州旅行  中国银[行]
    xi'an: [西安]
    sentochihiro: [千と千尋]の神隠し
    kyounoramen: [今日のラーメン]
    kiminonawa: [君の名は]。
    hikkoshi: [引っ越し]

    """
}

test "queries come from the command line" {
  expect output(["tokyo", "lvxing", "qqq"])
    == "tokyo: [東京]物語\nlvxing: 杭州[旅行]\nqqq: no match\n"
}
