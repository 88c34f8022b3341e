import ./rules/analysis { analyze }
import ./sample/sample { vellmark }

test "a figure reads back from its slug" (figure: Figure) {
  expect Figure.read(figure.slug()) == figure
}

test "the votes behind each of the sample's figures add up to it" {
  analysis = analyze(vellmark)
  for id, _ in vellmark.members {
    for figure in [Figure.attendance(id), :loyalty(id), :agreement(id, 13)] {
      evidence = evidence_for(figure, vellmark, analysis) else panic("they're both members")
      expect evidence.lines.size == vellmark.votes.size
      expect evidence.lines_that_are(:in_favor).size == evidence.share.part
      expect evidence.lines_that_are(:against).size == evidence.share.rest()
    }
  }
}
