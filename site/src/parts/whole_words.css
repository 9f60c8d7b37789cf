.word { display: inline-block; overflow-wrap: anywhere }
