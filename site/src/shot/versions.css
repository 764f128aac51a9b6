/* On a phone, the buttons go under the version's details. */
li { flex-wrap: wrap; row-gap: .4rem }
li > div:first-child { flex: 1 1 15rem }
small { white-space: normal }

li .row { display: flex; flex: none; margin-inline-start: auto }
.segmented { flex: none; width: auto }
