A M 0 14 L 5 0 L 10 14 M 1.5 9.5 L 8.8 9
B M 0.5 14 L 0.5 0 M 0 0.5 Q 7.5 -0.8 7.5 3.2 Q 7.5 6 3 6.6 Q 8.8 6.4 8.8 10.2 Q 8.8 14.5 0 13.8
C M 9 2 Q 8 0 5.6 0 Q 0 0.5 0 7.5 Q 0 14 5.2 14 Q 7.8 14 9.4 11.8
D M 0.6 14 L 0.6 0 M 0 0.3 Q 9.6 0 9.6 7 Q 9.6 13.6 0 14
E M 8 0 L 0.3 0.3 L 0 14 L 8.2 13.7 M 0.3 7 L 6.4 6.7
F M 8 0 L 0.3 0.3 L 0 14 M 0.3 7 L 6.4 6.7
G M 9 1.8 Q 8 0 5.6 0 Q 0 0.5 0 7.5 Q 0 14 5 14 Q 9.6 14 9.6 8 L 5.4 8.3
H M 0 0 L 0 14 M 8.6 0 L 8.6 14 M 0 7.3 L 8.6 6.8
I M 2.4 0 L 2.4 14 M 0 0.2 L 4.8 0 M 0 14 L 4.8 13.8
J M 6.5 0 L 6.5 9.5 Q 6.5 14 3.2 14 Q 0.4 14 0 11
K M 0 0 L 0 14 M 8 0 L 0.4 7.8 M 2.4 6 Q 5 11 8.8 14
L M 0.3 0 L 0 14 L 7.6 13.7
M M 0 14 L 1.2 0 L 6 10 L 10.8 0 L 12 14
N M 0 14 L 0.3 0 L 8.8 14 L 9 0
O M 5.6 0 Q 0 0.3 0 7.2 Q 0 14 5.2 14 Q 10.6 14 10.6 6.8 Q 10.6 0.2 4.4 0.4
P M 0.5 14 L 0.5 0 M 0 0.5 Q 8.4 -0.8 8.4 4 Q 8.4 8.4 0.6 8.4
Q M 5.6 0 Q 0 0.3 0 7.2 Q 0 14 5.2 14 Q 10.6 14 10.6 6.8 Q 10.6 0.2 4.4 0.4 M 6 10 L 11 15.5
R M 0.5 14 L 0.5 0 M 0 0.5 Q 8 -0.8 8 3.8 Q 8 7.6 1.6 7.8 Q 5.5 10 8.8 14
S M 8 1.6 Q 6.8 0 4.4 0 Q 0.6 0.2 0.6 3.4 Q 0.6 5.6 4.4 6.8 Q 8.4 8 8.4 10.6 Q 8.4 14 4 14 Q 1.4 14 0 12
T M 0 0.4 L 10 0 M 5 0.3 L 5 14
U M 0 0 L 0 8.5 Q 0 14 4.4 14 Q 9 14 9 8 L 9 0
V M 0 0 L 4.8 14 L 9.8 0
W M 0 0 L 3.2 14 L 7 4 L 10.6 14 L 14 0
X M 0.3 0 L 9 14 M 8.8 0 L 0 14
Y M 0 0 L 4.6 7.4 M 9.2 0 L 4.6 7.4 L 4.4 14
Z M 0.4 0.3 L 8.8 0 L 0 14 L 9.2 13.7
a M 6.6 6.2 Q 5.6 5 4 5 Q 0 5.4 0 10.2 Q 0 14 2.8 14 Q 5.4 14 6.6 9.6 M 6.8 5 Q 6.4 12 7.6 14
b M 0.2 -0.5 L 0 14 M 0.2 8.4 Q 1.6 5 4 5 Q 7 5 7 9.2 Q 7 14 3.2 14 Q 1.2 14 0.2 12.6
c M 6.2 6.2 Q 5.4 5 3.9 5 Q 0 5.3 0 9.8 Q 0 14 3.5 14 Q 5.4 14 6.6 12.6
d M 6.6 6.4 Q 5.6 5 4 5 Q 0 5.4 0 10.2 Q 0 14 2.8 14 Q 5.4 14 6.6 9.8 M 7 -0.5 Q 6.4 11 7.5 14
e M 0.3 9.8 Q 6.6 9.8 6.6 7.2 Q 6.4 5 3.8 5 Q 0 5.3 0 9.8 Q 0 14 3.6 14 Q 5.6 14 6.9 12.6
f M 6 0.4 Q 5.4 -0.5 4.4 -0.5 Q 2.2 -0.4 2.2 3.5 L 2.2 14 M 0 5.8 L 5.4 5.4
g M 6.6 6.2 Q 5.6 5 4 5 Q 0 5.4 0 10 Q 0 13.6 2.8 13.6 Q 5.4 13.6 6.7 9.4 M 6.8 5 L 6.8 14.5 Q 6.8 19 3.4 19 Q 1.4 19 0.4 17.4
h M 0.2 -0.5 L 0 14 M 0.2 9.4 Q 1.8 5 4.3 5 Q 6.6 5 6.6 8.4 L 6.8 14
i M 0.6 5.2 L 0.6 14 M 0.6 1.4 L 0.8 1.6
j M 3 5.2 L 3 15.5 Q 3 19 0 18.6 M 3 1.4 L 3.2 1.6
k M 0.2 -0.5 L 0 14 M 6 5 L 0.3 10.2 M 2.2 8.8 L 6.6 14
l M 0.3 -0.5 L 0 11.5 Q 0 14 2 13.9
m M 0 5 L 0.2 14 M 0.2 9 Q 1.4 5 3.5 5 Q 5.5 5 5.5 8.4 L 5.5 13.8 M 5.5 9 Q 6.7 5 8.8 5 Q 10.8 5 10.8 8.4 L 11 14
n M 0 5 L 0.2 14 M 0.2 9.4 Q 1.8 5 4.3 5 Q 6.6 5 6.6 8.4 L 6.8 14
o M 3.9 5 Q 0 5.2 0 9.7 Q 0 14 3.5 14 Q 7.3 14 7.3 9.3 Q 7.3 5.1 3.2 5.2
p M 0 5 L 0.2 19 M 0.2 8.4 Q 1.6 5 4 5 Q 7 5 7 9.2 Q 7 14 3.2 14 Q 1.2 14 0.2 12.6
q M 6.6 6.2 Q 5.6 5 4 5 Q 0 5.4 0 10.2 Q 0 14 2.8 14 Q 5.4 14 6.6 9.6 M 6.8 5 L 6.5 19 L 8 17.6
r M 0 5 L 0.2 14 M 0.2 9.4 Q 1.6 4.6 5.2 5.2
s M 5.6 5.9 Q 4.7 5 3.2 5 Q 0.4 5.1 0.4 7.2 Q 0.4 8.7 3.1 9.4 Q 6 10.2 6 11.8 Q 6 14 2.9 14 Q 1 14 0 12.8
t M 2.2 1.2 L 2 11 Q 2 14 4 14 Q 4.9 14 5.5 13.3 M 0 5.6 L 5.4 5.2
u M 0.1 5 L 0 10.6 Q 0 14 2.4 14 Q 5 14 6.4 9.6 M 6.6 5 Q 6.3 12 7.2 14
v M 0 5 L 3.4 14 L 7 5
w M 0 5 L 2.6 14 L 5.4 6.8 L 8.2 14 L 10.8 5
x M 0.2 5 L 6.6 14 M 6.4 5 L 0 14
y M 0.1 5 L 0 10.2 Q 0 13.6 2.4 13.6 Q 5 13.6 6.5 9.4 M 6.6 5 L 6.6 14.5 Q 6.6 19 3.3 19 Q 1.4 19 0.4 17.4
z M 0.3 5.3 L 6.3 5 L 0 14 L 6.7 13.8
0 M 4.2 0.5 Q 0 0.6 0 7.4 Q 0 14 3.9 14 Q 8 14 8 7 Q 8 0.6 3.6 0.7
1 M 0 3.4 L 3.4 0.5 L 3.3 14
2 M 0.4 3.2 Q 1.4 0.5 4 0.5 Q 7.4 0.5 7.4 4 Q 7.4 7.4 0 14 L 8 13.7
3 M 0.5 2 Q 1.8 0.5 3.9 0.5 Q 7 0.5 7 3.5 Q 7 6.2 3 6.8 Q 7.7 6.8 7.7 10.3 Q 7.7 14 3.5 14 Q 1.2 14 0 12.4
4 M 4 0.5 L 0 9.8 L 8.6 9.5 M 6.3 4.6 L 6.2 14
5 M 7.2 0.5 L 1.3 0.7 L 0.7 6.6 Q 2.2 5.6 3.8 5.6 Q 7.7 5.6 7.7 9.7 Q 7.7 14 3.4 14 Q 1.2 14 0 12.5
6 M 6.2 0.5 Q 0 2.4 0 9.4 Q 0 14 3.9 14 Q 7.6 14 7.6 10 Q 7.6 6.5 4.2 6.5 Q 1.4 6.5 0.1 9.4
7 M 0 0.8 L 7.8 0.5 Q 4 7 2.8 14
8 M 4 0.5 Q 0.7 0.6 0.7 3.4 Q 0.7 5.4 4 6.9 Q 7.8 8.5 7.8 10.8 Q 7.8 14 3.9 14 Q 0 14 0 10.9 Q 0 8.6 4 6.7 Q 7.1 5.2 7.1 3.2 Q 7.1 0.5 4 0.5
9 M 7.5 4.4 Q 7.2 0.5 3.9 0.5 Q 0 0.6 0 4.6 Q 0 8 3.3 8 Q 6.4 8 7.5 4.4 Q 7.8 10 4 14
. M 0.5 13.6 L 0.7 13.8
, M 1.3 13 Q 1.3 15 0 16.4
: M 0.5 6.4 L 0.7 6.6 M 0.5 13.4 L 0.7 13.6
; M 1.1 6.4 L 1.3 6.6 M 1.3 13 Q 1.3 15 0 16.4
! M 0.8 0 L 0.6 9.6 M 0.5 13.6 L 0.7 13.8
? M 0 2.4 Q 1 0 3.4 0 Q 6.6 0 6.6 3.2 Q 6.6 5 3.2 7.2 L 3.1 9.8 M 3 13.6 L 3.2 13.8
' M 0.9 0 Q 1 2 0 3.8
" M 0.4 0 L 0.2 3.6 M 3.2 0 L 3 3.6
- M 0 9 L 4.8 8.7
_ M 0 15.5 L 7 15.3
+ M 0 8.2 L 7 8 M 3.5 4.6 L 3.5 11.6
= M 0 6.6 L 7 6.4 M 0 10.6 L 7 10.4
/ M 5.6 -0.5 L 0 15
( M 3.4 -0.8 Q 0 3 0 8 Q 0 13 3.4 16.5
) M 0 -0.8 Q 3.4 3 3.4 8 Q 3.4 13 0 16.5
& M 10 14 Q 2 6.4 2 2.8 Q 2 0 4.4 0 Q 6.8 0 6.8 2.6 Q 6.8 4.6 3.2 6.8 Q 0 8.8 0 11 Q 0 14 3.4 14 Q 7.4 14 9.4 7.6
% M 9.4 0.5 L 1.2 14 M 2.2 0.8 Q 0 0.8 0 3.2 Q 0 5.6 2 5.6 Q 4.2 5.6 4.2 3.1 Q 4.2 0.8 2.2 0.8 M 8.6 9 Q 6.4 9 6.4 11.5 Q 6.4 14 8.4 14 Q 10.6 14 10.6 11.4 Q 10.6 9 8.6 9
$ M 7.4 2.8 Q 6.2 1.6 4.2 1.6 Q 0.6 1.8 0.6 4.3 Q 0.6 6.1 4 7 Q 7.8 8 7.8 10.1 Q 7.8 12.8 3.8 12.8 Q 1.4 12.8 0 11.2 M 4.2 -0.6 L 3.8 15.2
