.toolbar { --gap: 2px }
