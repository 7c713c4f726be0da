import ./long_names { longest, spell_out }
import ./people { Role }
import ./story { sneezes }

test "Ah's memory stays in its ring, and readable, however long the bride's name is" {
  name = each(longest)
  for template in sneezes.split('|') {
    sneeze = template.replace("[bride]", name)
    words = terminus_words(sneeze, [name])
    expect is_within(words, ground.terminus_radius - 11) and words.rows[2].style.size >= 11
    expect spell_out(words.rows[2..].map(row => row.text), sneeze, name)
  }
}

test "Ah's memory is full size for an ordinary name, and narrow for an invented one" {
  for template in sneezes.split('|') {
    ordinary = each("Elizabeth", "Mary Jane", "Alexandra Rose")
    expect terminus_words(template.replace("[bride]", ordinary), [ordinary]).rows[2].style.size
      == 16
    for name in Role.bride.names.split('|') {
      sneeze = template.replace("[bride]", name)
      expect terminus_words(sneeze, [name]) == terminus_block(sneeze, [], 16, 150)
    }
  }
}
