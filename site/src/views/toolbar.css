.toolbar { --gap: 0.3rem }
