// The lemma that lets `advise` leave out the skipped moments first.
part of advice

proof fn skips_are_unbroken(timeline: Timeline, verdicts: [Verdict]) {
  claim every setting: Setting {
    verdicts.filter(it => it.answer != :skipped).filter(it => breaks(timeline, setting, it))
      == verdicts.filter(it => breaks(timeline, setting, it))
  }

  claim every setting: Setting {
    verdicts.filter(it => it.answer != :skipped).filter(it => breaks(timeline, setting, it)).size
      == verdicts.count(it => breaks(timeline, setting, it))
  }

  claim every setting: Setting {
    verdicts
        .filter(it => it.answer != :skipped)
        .filter(it => leaves_unchecked(timeline, setting, it))
      == verdicts.filter(it => leaves_unchecked(timeline, setting, it))
  }

  claim every setting: Setting {
    verdicts
        .filter(it => it.answer != :skipped)
        .filter(it => leaves_unchecked(timeline, setting, it)).size
      == verdicts.count(it => leaves_unchecked(timeline, setting, it))
  }

  if verdicts.size > 0 { skips_are_unbroken(timeline, verdicts[..verdicts.size - 1]) }
}
