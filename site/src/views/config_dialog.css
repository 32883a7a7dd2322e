.preview { --gap: 0.4rem }
