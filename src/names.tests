expect parse("goat hill").written() == "Goat Hill"
expect parse("the hill of the McKays").written() == "The Hill of the McKays"
expect parse(" St. Zoë’s   half-moon! ").written() == "St Zoe's Half Moon"
expect parse("Goat HILL").parts.map(part => part.meaning) == ["goat", "hill"]
expect parse(each("", " - ", "'")) fails Unsayable.no_letters
expect parse(each("Hill 60", "丘", "Goat\u{1b}[2J")) fails Unsayable.strange_marks
