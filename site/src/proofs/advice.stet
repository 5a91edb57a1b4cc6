// The lemma that lets `advise` leave out the skipped moments first.
part of advice

proof fn skips_are_unbroken(timeline: Timeline, verdicts: [Verdict]) {
  claim every mode: Mode {
    verdicts.filter(it => it.answer != :skipped).filter(it => breaks(timeline, mode, it))
      == verdicts.filter(it => breaks(timeline, mode, it))
  }

  claim every mode: Mode {
    verdicts.filter(it => it.answer != :skipped).filter(it => breaks(timeline, mode, it)).size
      == verdicts.count(it => breaks(timeline, mode, it))
  }

  claim every mode: Mode {
    verdicts.filter(it => it.answer != :skipped).filter(it => leaves_unchecked(timeline, mode, it))
      == verdicts.filter(it => leaves_unchecked(timeline, mode, it))
  }

  claim every mode: Mode {
    verdicts
        .filter(it => it.answer != :skipped)
        .filter(it => leaves_unchecked(timeline, mode, it)).size
      == verdicts.count(it => leaves_unchecked(timeline, mode, it))
  }

  if verdicts.size > 0 { skips_are_unbroken(timeline, verdicts[..verdicts.size - 1]) }
}
