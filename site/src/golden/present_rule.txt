1 Real after an exclusion
1   status: real
1   question: none
1   estimate: 9.451390671860544
1   range: 4.244380752703319 to 14.918490891352723
1   put back: -23.86372275107448 to 38.71739463675386
2 Failed runs
2   status: negligible
2   question: none
2   estimate: 0.10012492598797208
2   range: -0.7046988816810528 to 0.9114721174837807
2   put back: -19.822981559197082 to 42.92121627138968
3 Warm-up confirmed
3   status: real
3   question: none
3   estimate: 9.451390671860544
3   range: 4.244380752703319 to 14.918490891352723
3   put back: -1.6677330254529554 to 17.649414990953456
4 Warm-up denied
4   status: real
4   question: none
4   estimate: 10.057126538579803
4   range: 9.665997648103705 to 10.449650408468353
4   put back: 9.665997648103705 to 10.449650408468353
5 Heat denied, and then confirmed
5   status: unresolved
5   question: none
5   estimate: 0.9612632225115418
5   range: -8.328342323607144 to 11.192236835815317
5   put back: -6.133823729386943 to 8.28654623538592
6 Stopped with a question open
6   status: unresolved
6   question: warm_up in 0..1, by 30.082277001633255
6   estimate: -0.7864059452883357
6   range: -14.567459966303065 to 15.217658767615191
6   put back: -14.567459966303065 to 15.217658767615191
8 A second attempt
8   status: unresolved
8   question: none
8   estimate: -0.5302519897091048
8   range: none
8   put back: none
9 A third attempt, out of balance
9   status: running, new_first next
9   question: none
9   estimate: 22.61084698235776
9   range: 21.555606602626014 to 23.67524804410277
9   put back: -27.004217801996393 to 37.96381651524914
10 Practice: A hot laptop
10   status: negligible
10   question: none
10   estimate: -1.0593148877408947
10   range: -3.865908972601432 to 1.8292165231295086
10   put back: -3.2094929869016062 to 1.0507563513050806
11 On the cutoff at 1200 ms
11   status: negligible
11   question: none
11   estimate: 2.7040024624839796
11   range: -5.9157363817850115 to 12.113457831982968
11   put back: -5.9157363817850115 to 12.113457831982968
12 On the cutoff at 1500 ms
12   status: asking
12   question: warm_up in 0..3, by 4.396470431169705
12   estimate: 2.17459098580708
12   range: -4.747855057328089 to 9.600125534182302
12   put back: -4.747855057328089 to 9.600125534182302
13 On the cutoff at 1.2 s
13   status: negligible
13   question: none
13   estimate: 2.7040024624839796
13   range: -5.9157363817850115 to 12.113457831982968
13   put back: -5.9157363817850115 to 12.113457831982968
14 On the cutoff at 1.5 s
14   status: asking
14   question: warm_up in 0..3, by 4.396470431169705
14   estimate: 2.17459098580708
14   range: -4.747855057328089 to 9.600125534182302
14   put back: -4.747855057328089 to 9.600125534182302
15 On the cutoff for heat
15   status: asking
15   question: heat in 5..10, by 2.6151512096810507
15   estimate: 28.268939012101317
15   range: 20.563919503277553 to 36.46637222044603
15   put back: 20.563919503277553 to 36.46637222044603
