#!/bin/sh
# Runs the built program, $PROGRAM, on crowded trays that are far easier to lay out some ways up than
# others. Each has to finish under the default limits, with the same figures, all eight ways up.
set -eu

# Draws rows one way up. The bits of the way reverse the columns, reverse the rows, and swap the two.
draw() {
  echo $2 | awk -v way="$1" '{
    width = length($1); swaps = way >= 4
    for (i = 1; i <= (swaps ? width : NF); i++) {
      line = ""
      for (j = 1; j <= (swaps ? NF : width); j++) {
        row = swaps ? j : i; column = swaps ? i : j
        if (way % 2 == 1) column = width + 1 - column
        if (way % 4 >= 2) row = NF + 1 - row
        line = line substr($row, column, 1)
      }
      print line
    }
  }'
}

# Leaves the report on the tray as it's drawn in report.0.
expect_every_way() {
  tray=$1 goal=$2 figures=$3
  shift 3
  for way in 0 1 2 3 4 5 6 7; do
    { echo tray:; draw $way "$tray"; echo goal:; draw $way "$goal"; } > puzzle
    timeout 60 "$PROGRAM" puzzle --families 1 --starts 1 "$@" > report.$way ||
      { echo "no report within a minute on:"; cat puzzle; exit 1; }
    found=$(sed -nE '/^Goal 1/q; s/^(Solvable|Hardest par|Goals tried|Best goal): +//p' report.$way)
    [ "$(echo $found)" = "$figures" ] ||
      { echo "expected '$figures', but got:"; cat puzzle; head -n 6 report.$way; exit 1; }
  done
}

expect_every_way '666DDs555ppjlhhh W6DDusYYppjjlllh WWWUusYY.eejxxGG bbuuusY.ee.xxGG.' \
  '................ ................ ..xx............ .xx.............' \
  '273,310 arrangements in 143,787 families 26 steps' --count steps
diff - report.0 <<'END'
Tray:         16 by 4, with 16 blocks of 11 shapes
As drawn:     can't be solved
Solvable:     273,310 arrangements in 143,787 families
Hardest par:  26 steps

Family 1: 89 arrangements, 13 solved, 1 hardest start

  Start 1.1: par 26 steps

    start              solved
    YYWhhh666DDGG.js   YYWhhhU666DDGGjs
    YYWWWhu6DDGG.jjs   YYWWWh.u6DDGGjjs
    Yeepp.u.l555xxjs   Y.eepp.ul555xxjs
    eeppuuuUlllxxbbs   .eeppuuulllxxbbs

     1. G right    7. 5 left    13. 6 right   19. j up      25. p right
     2. D right    8. x left    14. U up      20. b right   26. e right
     3. 6 right    9. b left    15. U left    21. x right
     4. U up      10. j down    16. 6 left    22. 5 right
     5. U up      11. G right   17. D left    23. l right
     6. l left    12. D right   18. G left    24. u right

    Every solution crosses 21 bottlenecks:

    after 4            after 5            after 6            after 7
    YYWhhh.666DDGGjs   YYWhhh.666DDGGjs   YYWhhh.666DDGGjs   YYWhhh.666DDGGjs
    YYWWWhu.6DDGGjjs   YYWWWhuU6DDGGjjs   YYWWWhuU6DDGGjjs   YYWWWhuU6DDGGjjs
    Yeepp.uUl555xxjs   Yeepp.u.l555xxjs   Yeepp.ul.555xxjs   Yeepp.ul555.xxjs
    eeppuuu.lllxxbbs   eeppuuu.lllxxbbs   eeppuuulll.xxbbs   eeppuuulll.xxbbs

    after 8            after 9            after 10           after 11
    YYWhhh.666DDGGjs   YYWhhh.666DDGGjs   YYWhhh.666DDGG.s   YYWhhh.666DD.GGs
    YYWWWhuU6DDGGjjs   YYWWWhuU6DDGGjjs   YYWWWhuU6DDGG.js   YYWWWhuU6DD.GGjs
    Yeepp.ul555xx.js   Yeepp.ul555xx.js   Yeepp.ul555xxjjs   Yeepp.ul555xxjjs
    eeppuuulllxx.bbs   eeppuuulllxxbb.s   eeppuuulllxxbbjs   eeppuuulllxxbbjs

    after 12           after 13           after 14           after 15
    YYWhhh.666.DDGGs   YYWhhh..666DDGGs   YYWhhh.U666DDGGs   YYWhhhU.666DDGGs
    YYWWWhuU6.DDGGjs   YYWWWhuU.6DDGGjs   YYWWWhu..6DDGGjs   YYWWWhu..6DDGGjs
    Yeepp.ul555xxjjs   Yeepp.ul555xxjjs   Yeepp.ul555xxjjs   Yeepp.ul555xxjjs
    eeppuuulllxxbbjs   eeppuuulllxxbbjs   eeppuuulllxxbbjs   eeppuuulllxxbbjs

    after 16           after 17           after 18           after 19
    YYWhhhU666.DDGGs   YYWhhhU666DD.GGs   YYWhhhU666DDGG.s   YYWhhhU666DDGGjs
    YYWWWhu.6.DDGGjs   YYWWWhu.6DD.GGjs   YYWWWhu.6DDGG.js   YYWWWhu.6DDGGjjs
    Yeepp.ul555xxjjs   Yeepp.ul555xxjjs   Yeepp.ul555xxjjs   Yeepp.ul555xx.js
    eeppuuulllxxbbjs   eeppuuulllxxbbjs   eeppuuulllxxbbjs   eeppuuulllxxbb.s

    after 20           after 21           after 22           after 23
    YYWhhhU666DDGGjs   YYWhhhU666DDGGjs   YYWhhhU666DDGGjs   YYWhhhU666DDGGjs
    YYWWWhu.6DDGGjjs   YYWWWhu.6DDGGjjs   YYWWWhu.6DDGGjjs   YYWWWhu.6DDGGjjs
    Yeepp.ul555xx.js   Yeepp.ul555.xxjs   Yeepp.ul.555xxjs   Yeepp.u.l555xxjs
    eeppuuulllxx.bbs   eeppuuulll.xxbbs   eeppuuulll.xxbbs   eeppuuu.lllxxbbs

    after 24
    YYWhhhU666DDGGjs
    YYWWWh.u6DDGGjjs
    Yeepp..ul555xxjs
    eepp.uuulllxxbbs
END

expect_every_way 'aabbbcdd aabcccde faaghcde ffgghhie jkghhlee jkmmhlne kkmmhlll ..mm....' \
  '........ ...h.... ...hh... ..hh.... ...h.... ...h.... ........ ........' \
  '667,536 arrangements in 205,812 families 16 moves'
diff - report.0 <<'END'
Tray:         8 by 8, with 14 blocks of 13 shapes
As drawn:     can't be solved
Solvable:     667,536 arrangements in 205,812 families
Hardest par:  16 moves

Family 1: 356 arrangements, 1 solved, 1 hardest start

  Start 1.1: par 16 moves

    start      solved
    ddbbbf.k   ddbbbfnk
    d.binffk   d.bhiffk
    dg.h.jkk   dg.hhjkk
    gg.hhjce   gghh.jce
    g.hhccce   g..hccce
    mmlhaace   mmlhaace
    mmlhaaee   mml.aaee
    mmlllaae   mmlllaae

     1. n down                 7. j up 2, right         13. b right 2
     2. g right                8. n right, up 2, left   14. d up 2
     3. d down 2               9. j left, down 2        15. g left
     4. b left 2              10. n right 2             16. h up
     5. i left                11. f right 2
     6. f left 2              12. i right 2

    Every solution crosses 1 bottleneck:

    after 15
    ddbbbfnk
    d.b.iffk
    dg.h.jkk
    gg.hhjce
    g.hhccce
    mmlhaace
    mmlhaaee
    mmlllaae
END

expect_every_way 'aabbbcdd aabcccde faaghcde ffgghhie jkghhlee jkmmhlne kkmmhlll ..mm....' \
  '........ ........ ........ ......h. ......hh .....hh. ......h. ......h.' \
  '36,647 arrangements in 12,539 families 6 moves'

expect_every_way '11OO8eeduuBB 11O22geTTuBB 1CO2YgelTuaB .C.2YgelT.a. .CC2YYllTaa.' '' \
  '36 9 steps' --find-goal --blocks g --count steps --goals 1
diff - report.0 <<'END'
Goals tried:  36
Best goal:    9 steps

Goal 1: 9 steps

    ............
    ...........g
    ...........g
    ...........g
    ............

Report for goal 1:

Tray:         12 by 5, with 14 blocks of 10 shapes
As drawn:     can't be solved
Solvable:     62,942 arrangements in 11,500 families
Hardest par:  9 steps

Family 1: 26 arrangements, 6 solved, 1 hardest start

  Start 1.1: par 9 steps

    start          solved
    1122TTBBee.8   1122TTBB.8OO
    112uuTBBaeOO   112uuTBBeeOg
    1C2YuTlBaeOg   1C2YuTlBaeOg
    .C2YuTlaaeOg   .C2YuTl.ae.g
    .CCYYlld...g   .CCYYllaaed.

    1. 8 left    6. e down
    2. d right   7. 8 left
    3. d right   8. O up
    4. a down    9. g up
    5. d right

    Every solution crosses 2 bottlenecks:

    after 6        after 7
    1122TTBB..8.   1122TTBB.8..
    112uuTBBeeOO   112uuTBBeeOO
    1C2YuTlBaeOg   1C2YuTlBaeOg
    .C2YuTl.aeOg   .C2YuTl.aeOg
    .CCYYllaaedg   .CCYYllaaedg
END

# This has a catalog on its side, but that passes over more dead ends than the limit, some ways up.
expect_every_way 'iieeee.aajjj.dd.lllff iggggaaaajjjddddlllfc ggg..aaa..j.dkkkhhhbb' \
  '..................... ..................... ..............kkk....' \
  '3,474,315 arrangements in 245,011 families 22 moves'

# This takes over 600,000 Rests, even the easiest way up.
expect_every_way 'nnnnnkkkh ..niiiieh .bbbbleed affbblldd afjccmmmd afjjggggd affjjjggd' \
  '......... ....kkk.. ......... ......... ......... ......... .........' \
  '6,179 arrangements in 2,809 families 5 moves'
