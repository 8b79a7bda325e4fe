1 Real after an exclusion
1   status: real
1   question: none
1   estimate: 9.45139067186054
1   range: 4.244380752703327 to 14.918490891352704
1   put back: -23.863722751074476 to 38.71739463675384
2 Failed runs
2   status: negligible
2   question: none
2   estimate: 0.10012492598797486
2   range: -0.7046988816810381 to 0.9114721174837714
2   put back: -19.82298155919708 to 42.92121627138969
3 Warm-up confirmed
3   status: real
3   question: none
3   estimate: 9.45139067186054
3   range: 4.244380752703327 to 14.918490891352704
3   put back: -1.6677330254529417 to 17.64941499095344
4 Warm-up denied
4   status: real
4   question: none
4   estimate: 10.057126538579803
4   range: 9.665997648103705 to 10.449650408468353
4   put back: 9.665997648103705 to 10.449650408468353
5 Heat denied, and then confirmed
5   status: unresolved
5   question: none
5   estimate: 0.9612632225115423
5   range: -8.328342323607144 to 11.192236835815317
5   put back: -6.133823729386938 to 8.286546235385917
6 Stopped with a question open
6   status: unresolved
6   question: warm_up in 0..1, by 30.082277001633244
6   estimate: -0.7864059452883327
6   range: -14.567459966303048 to 15.217658767615177
6   put back: -14.567459966303048 to 15.217658767615177
8 A second attempt
8   status: unresolved
8   question: none
8   estimate: -0.5302519897091048
8   range: none
8   put back: none
9 A third attempt, out of balance
9   status: running, new_first next
9   question: none
9   estimate: 22.610846982357753
9   range: 21.555606602626014 to 23.675248044102755
9   put back: -27.004217801996383 to 37.963816515249114
10 Practice: A hot laptop
10   status: negligible
10   question: none
10   estimate: -1.0593148877408893
10   range: -3.8659089726014244 to 1.8292165231295128
10   put back: -3.209492986901599 to 1.0507563513050848
11 On the cutoff at 1200 ms
11   status: asking
11   question: warm_up in 0..3, by 5.481121218139172
11   estimate: 2.704002462483973
11   range: -5.172528880868192 to 11.234771921338222
11   put back: -5.172528880868192 to 11.234771921338222
12 On the cutoff at 1500 ms
12   status: negligible
12   question: none
12   estimate: 2.17459098580708
12   range: -4.191951190880235 to 8.964196358033352
12   put back: -4.191951190880235 to 8.964196358033352
13 On the cutoff at 1.2 s
13   status: negligible
13   question: none
13   estimate: 2.7040024624839796
13   range: -5.9157363817850115 to 12.113457831982968
13   put back: -5.9157363817850115 to 12.113457831982968
14 On the cutoff at 1.5 s
14   status: asking
14   question: warm_up in 0..3, by 4.396470431169705
14   estimate: 2.17459098580708
14   range: -4.747855057328089 to 9.600125534182302
14   put back: -4.747855057328089 to 9.600125534182302
15 On the cutoff for heat
15   status: asking
15   question: heat in 5..10, by 2.6151512096810507
15   estimate: 28.268939012101317
15   range: 20.563919503277553 to 36.46637222044603
15   put back: 20.563919503277553 to 36.46637222044603
