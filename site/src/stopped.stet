// What's shown in place of the page when the saved records can't be read.
