.logbook { max-height: 15rem; overflow-y: auto; }
ul { margin: 0.1rem 0 0.6rem; padding-left: 1.1rem; font-size: 0.88rem; }
li { margin: 0.1rem 0; }
