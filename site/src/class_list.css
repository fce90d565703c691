.tall { min-height: 12rem; max-height: 50dvh }
