# Parrot on Four Rubber Sheets

A web page, written in Stet. SPEC.md says what it's to become.
