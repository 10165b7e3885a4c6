// Which word each of Dan's corrections lands on, and in which sentence.
import test_tabs
import server/scenarios
import ./helpers { gather }
import ./main { play }
import ./screens { alone, both, one, taught_from }

test "two neighbors that each change by a letter are two corrections" with scenarios, test_tabs {
  play(() => {
    family = gather()
    expect taught_from(family, "Mo kò mọ̀", ["Mi ò mọ̀", "Mi kò mọ̀"])
      == ["Mo becomes Mi", both, "kò becomes ò", one, "[Mi] [ò] mọ̀"]
    expect taught_from(family, "Mi ò mọ̀", ["Mo kò mọ̀"])
      == ["Mi becomes Mo", alone, "ò becomes kò", alone, "[Mo] [kò] mọ̀"]
    expect taught_from(family, "Mo lọ si oja", ["Mo lọ sọ́jà o"])
      == ["si oja becomes sọ́jà", alone, "Add o after “oja”", alone, "Mo lọ [sọ́jà] [o]"]
  })
}

test "a word is paired with the nearest in length of those in its place" with scenarios, test_tabs {
  play(() => {
    family = gather()
    expect taught_from(family, "Mo lọ market", ["Mo lọ sí ọjà", "Mo lọ sí market"])
      == ["Add sí after “lọ”", both, "market becomes ọjà", one, "Mo lọ [sí] [ọjà]"]
    expect taught_from(family, "Mo lọ school", ["Mo lọ sí ilé-ìwé"])
      == ["Add sí after “lọ”", alone, "school becomes ilé-ìwé", alone, "Mo lọ [sí] [ilé-ìwé]"]
    expect taught_from(family, "Mo dé home", ["Mo dé ilé o"])
      == ["home becomes ilé", alone, "Add o after “home”", alone, "Mo dé [ilé] [o]"]
    expect taught_from(family, "O dé", ["Ẹ ti dé"])
      == ["O becomes Ẹ", alone, "Add ti after “O”", alone, "[Ẹ] [ti] dé"]
    expect taught_from(family, "Mo ra shoes", ["Mo ra bàtà tuntun"])
      == ["shoes becomes bàtà", alone, "Add tuntun after “shoes”", alone, "Mo ra [bàtà] [tuntun]"]
  })
}

test "punctuation decides which of two like words is meant" with scenarios, test_tabs {
  play(() => {
    family = gather()
    expect taught_from(family, "Mo ti dé. O dàbọ̀", ["Mo ti dé o. Ó dàbọ̀", "Mo ti dé. Ó dàbọ̀"])
      == ["O becomes Ó", both, "Add o after “dé”", one, "Mo ti dé [o]. [Ó] dàbọ̀"]
    expect taught_from(family, "Mo dé ilé. Ilé mi dára", ["Mo dé. Ilé mi dára"])
      == ["Leave out ilé", alone, "Mo dé. Ilé mi dára"]
  })
}

// README.md lists this as a limit.
test "a word that's left out is paired with an unlike one across a full stop"
    with scenarios, test_tabs {
  play(() => {
    expect taught_from(gather(), "Mo dé Mama. Ṣé gan", ["Mo dé. Ẹ ṣé gan"])
      == ["Mama becomes Ẹ", alone, "Mo dé [Ẹ]. Ṣé gan"]
  })
}
