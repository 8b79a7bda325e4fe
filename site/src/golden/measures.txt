1 Lazy fonts
1   status: real
1   question: none
1   estimate: 0.05044660806839893
1   range: -2.1868814239315504 to 2.3389501551285288
1   put back: -1.4048152139474022 to 1.678603285757746
1   estimate: 4.940350206321254
1   range: 3.726773260643052 to 6.168125694543345
1   put back: -1.8834520107712347 to 15.73798711212472
1   estimate: 0.7751814049585283
1   range: -8.217870879633885 to 10.649396397024754
1   put back: -5.159798705189017 to 7.7757113528718405
2 Lazy fonts
2   status: running, old_first next
2   question: none
2   estimate: none
2   range: none
2   put back: none
2   estimate: none
2   range: none
2   put back: none
