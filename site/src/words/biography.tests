import ../rules/births
import ../rules/instinct
import ../rules/laws { Law, Laws }

test "biographies agree with each other, and blame only the laws in force" (
  seed: Int,
  laws: Laws,
  era: Era,
) {
  all = outcome.outcomes(instinct.live_out(laws, era, births.founders(seed)))
  for ended in all {
    story = tell(ended, all, era).join(" ")
    expect story.contains("the sea took") == (ended.fate == :drowned)
    expect Law.all.all(law => laws.has(law) or not story.contains(law.title))
    if ended.fate is :rescued(rower) {
      expect story.contains("{all[rower].citizen.birth.name()} pulled")
      expect tell(all[rower], all, era)[2].contains("with {ended.citizen.birth.name()} alive")
    }
  }
}
