# speakable
A Stet package that numbers the legal words of an invented language.
