expect plain(sentence("_ and _.", [words("élan"), words("dash")])) == "Élan and dash."
expect capitalized("élan") == "Élan" and capitalized("") == ""
