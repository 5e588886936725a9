.hint { max-width: 15rem; padding: 0.4rem 0.6rem }
