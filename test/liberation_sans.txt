# The width of every character in Liberation Sans 1.07, which was drawn to match Arial's widths.
# A line has a code point in hexadecimal, and then the widths from that one on, in thousandths of an
# em. Each is the wider of the regular and the italic, then a slash, then the bold.
0020 278/278 278/333 355/474 556/556 556/556 889/889 667/722 191/238 333/333 333/333
002a 389/389 584/584 278/278 333/333 278/278 278/278 556/556 556/556 556/556 556/556
0034 556/556 556/556 556/556 556/556 556/556 556/556 278/333 278/333 584/584 584/584
003e 584/584 556/611 1015/975 667/722 667/722 722/722 722/722 667/667 611/611 778/778
0048 722/722 278/278 500/556 667/722 556/611 833/833 722/722 778/778 667/667 778/778
0052 722/722 667/667 611/611 722/722 667/667 944/944 667/667 667/667 611/611 278/333
005c 278/278 278/333 469/584 556/556 333/333 556/556 556/611 500/556 556/611 556/556
0066 278/333 556/611 556/611 222/278 222/278 500/556 222/278 833/889 556/611 556/611
0070 556/611 556/611 333/389 500/556 278/333 556/611 500/556 722/778 500/556 500/556
007a 500/500 334/389 260/280 334/389 584/584
00a0 278/278 333/333 556/556 556/556 556/556 556/556 260/280 556/556 333/333 737/737
00aa 370/370 556/556 584/584 333/333 737/737 552/552 400/400 549/549 333/333 333/333
00b4 333/333 576/576 537/556 278/278 333/333 333/333 365/365 556/556 834/834 834/834
00be 834/834 611/611 667/722 667/722 667/722 667/722 667/722 667/722 1000/1000 722/722
00c8 667/667 667/667 667/667 667/667 278/278 278/278 278/278 278/278 722/722 722/722
00d2 778/778 778/778 778/778 778/778 778/778 584/584 778/778 722/722 722/722 722/722
00dc 722/722 667/667 667/667 611/611 556/556 556/556 556/556 556/556 556/556 556/556
00e6 889/889 500/556 556/556 556/556 556/556 556/556 278/278 278/278 278/278 278/278
00f0 556/611 556/611 556/611 556/611 556/611 556/611 556/611 549/549 611/611 556/611
00fa 556/611 556/611 556/611 500/556 556/611 500/556 667/722 556/556 667/722 556/556
0104 667/722 556/556 722/722 500/556 722/722 500/556 722/722 500/556 722/722 500/556
010e 722/722 625/719 722/722 556/611 667/667 556/556 667/667 556/556 667/667 556/556
0118 667/667 556/556 667/667 556/556 778/778 556/611 778/778 556/611 778/778 556/611
0122 778/778 556/611 722/722 556/611 722/722 556/611 278/278 278/278 278/278 278/278
012c 278/278 278/278 278/278 222/278 278/278 278/278 735/785 444/556 500/556 222/278
0136 667/722 500/556 500/556 556/611 222/278 556/611 222/278 556/611 292/385 556/611
0140 400/479 556/611 222/278 722/722 556/611 722/722 556/611 722/722 556/611 615/708
014a 723/723 556/611 778/778 556/611 778/778 556/611 778/778 556/611 1000/1000 944/944
0154 722/722 333/389 722/722 333/389 722/722 333/389 667/667 500/556 667/667 500/556
015e 667/667 500/556 667/667 500/556 611/611 278/333 611/611 375/479 611/611 278/333
0168 722/722 556/611 722/722 556/611 722/722 556/611 722/722 556/611 722/722 556/611
0172 722/722 556/611 944/944 722/778 667/667 500/556 667/667 611/611 500/500 611/611
017c 500/500 611/611 500/500 222/278
0192 556/556
01fa 667/722 556/556 1000/1000 889/889 778/778 611/611
0218 667/667 500/556 611/611 278/333
02c6 333/333 333/333
02c9 333/333
02d8 333/333 333/333 333/333 333/333 333/333 333/333
037e 278/333
0384 333/333 333/465 667/722 278/333 789/853 846/906 389/474
038c 794/825
038e 865/927 775/838 222/278 667/722 667/722 570/601 671/719 667/667 611/611 722/722
0398 778/778 278/278 667/722 668/667 833/833 722/722 650/644 778/778 725/722 667/667
03a3 618/600 611/611 667/667 837/821 667/667 835/809 761/802 278/278 667/667 578/615
03ad 446/451 556/611 222/278 550/582 578/615 575/610 500/556 557/606 446/475 463/460
03b7 556/611 556/541 222/278 500/558 500/556 576/612 500/556 448/445 556/611 690/766
03c1 573/619 486/520 617/684 395/446 550/582 652/715 546/576 728/753 781/845 222/278
03cb 550/582 556/611 550/582 781/845
0400 667/667 667/669 865/885 544/567 719/711 667/667 278/278 278/276 500/556 1066/1094
040a 1010/1062 854/875 589/610 722/722 639/622 724/719 667/722 656/719 667/722 544/567
0414 704/712 667/667 923/904 614/626 719/719 719/719 589/610 686/702 833/833 722/722
041e 778/778 725/719 667/667 722/722 611/611 639/622 795/854 667/667 740/730 673/703
0428 920/1005 938/1019 805/870 886/979 656/719 719/711 1022/1031 722/719 556/556 573/618
0432 531/615 493/417 583/635 556/556 688/709 465/497 559/615 559/615 472/500 583/635
043c 688/740 552/604 556/611 556/604 556/611 500/556 833/490 500/556 835/875 500/556
0446 573/615 521/581 830/833 851/844 625/729 736/854 526/615 510/552 752/854 542/583
0450 556/556 556/556 556/611 378/417 510/552 500/556 222/278 278/281 222/278 910/969
045a 828/906 556/611 472/500 565/615 500/556 556/604
0472 778/778 556/611
0490 492/487 411/447
1e80 944/944 722/778 944/944 722/778 944/944 722/778
1ef2 667/667 500/556
2010 333/333 333/333
2013 556/556 1000/1000 1000/1000
2017 552/552 222/278 222/278 222/278 222/278 333/500 333/500 333/500
2020 556/556 556/556 350/350
2026 1000/1000
2030 1000/1000
2032 188/240 354/479
2039 333/333 333/333
203c 500/604
203e 333/333
2044 167/167
207f 365/396
20a3 556/556 556/556
20a7 1094/1094
20ac 556/556
2105 885/885
2113 323/489
2116 1083/1115
2122 1000/1000
2126 768/768
212e 600/600
215b 834/834 834/834 834/834 834/834
2190 1000/1000 500/500 1000/1000 500/500 1000/1000 500/500
21a8 500/500
2202 494/494
2206 612/612
220f 823/823
2211 713/713 584/584
2215 167/167
2219 278/278 549/549
221e 713/713 979/979
2229 719/722
222b 274/274
2248 549/549
2260 549/549 584/583
2264 549/549 549/549
2302 604/604
2310 584/584
2320 604/604 604/604
2500 708/708
2502 625/625
250c 708/708
2510 708/708
2514 708/708
2518 708/708
251c 708/708
2524 708/708
252c 708/708
2534 708/708
253c 708/708
2550 708/708 708/708 708/708 708/708 708/708 708/708 708/708 708/708 708/708 708/708
255a 708/708 708/708 708/708 708/708 708/708 708/708 708/708 708/708 708/708 708/708
2564 708/708 708/708 708/708 708/708 708/708 708/708 708/708 708/708 708/708
2580 708/708
2584 708/708
2588 708/708
258c 708/708
2590 708/708 708/708 708/708 729/729
25a0 604/604 604/604
25aa 354/354 354/354 1000/1000
25b2 990/990
25ba 990/990
25bc 990/990
25c4 990/990
25ca 494/494 604/604
25cf 604/604
25d8 604/604 604/604
25e6 354/354
263a 1021/1021 1052/1052 917/917
2640 750/750
2642 750/750
2660 531/531
2663 656/656
2665 594/594 510/510
266a 500/500 750/750 750/750
f001 500/611 500/611
f005 333/333
fb01 500/611 500/611
