e738e285 9e8bc78b a2c60050 7adab179 08dcc15f 85732cc0 67e48b40 757d006a bdea9164 889b957d
923a9cd0 feb4df17 4d09fb6a b99443fb b17680b8 f2920b36 252ae262 4aaa468b a379a29f 66a5ba36
a0f79a6e 84abd51b db775acc 8f9b7b08 7bcfdeb0 cb50ce4c e3282ed1 834b7771 9f40b17d 1b2c2525
67023221 b53f89aa 9863b160 dc5da404 054698a6 38d7c096 538d2b14 72e0ebf0 59694034 17a17995
ce556860 cbc50b45 b9a341ae 3abf2b11 e7ce6d20 c08e2def cb7596be e9bcd581 834b337d a682b2b4
b07d6d0e d1bfb1bb 524c063e 4c971f7d 2577c61f 1218c70b 80871e94 5b38ba24 c5c8662f 1cf589fc
89307b46 f3c47a91 c75b2ede 461fe01b cf2af7d0 be1bf35e 3bc84b35 0f6ec282 2efbc659 7a3105d0
a866aebc 86f9959f 9c808aee b81666d0 80582c3e aa40b022 aa6a6813 2308008b 0dc905a2 942057d6
8b9879a2 dc3d7c41 bc6f9adf 164c7e4d d993ea7c c36e801e 4cf1f633 960f9c95 e4e8311f c1cc934c
190a23a0 67f7fc2a a94bd678 4ff89e29 a8db3777 c670305c c10c92d1 cc1b24dd 1f2c614d 58b5e80a
7bf714d6 31646a72 769707a3 a090d3d3 dfe08772 bb845238 6c969fa7 2a110b69 74fe5ac9 97ed594e
beff1ff2 dad2f78a 8817e412 5d04cbab a54be654 d84141cd 188bcdfd ae156eb0 834ebaa5 bc46d671
524e6916 8578b818 40d01318 fa01fa71 40c0093c fe4e107e ad6a410d d9d404e0 2dd30fd9 ef77cd32
eee4e764 c5377348 3fee0acb cb49f516 6b814651 c7b1c804 59cfa431 abba2d12 b0b7c1cf 4f10cc87
2213804a f0ec7066 15a1e2dd 899035cc 9b8e1669 04cde66a 70cf43c3 27ae1194 6b36aed5 d9b6ea3c
9b260f90 ca17e374 e6cf6441 4b9848a8 76cb10e2 85e95c4a 47441e3b bc8c6612 df497b50 ebe88b61
8fde6330 bff302db 92cd1c5a def8fe3d 43267f40 431ff8df d48b9174 fdd06e22 a32847e0 d8f1dbbd
a4541489 97f0f641 f40d7462 8e91a929 3d1c8a06 db13278d fd6f0fa1 2dab6b14 f1e64b26 081f5f4b
aca95a7f 9e5a8f39 029fe198 76c10720 4f60a21d 28bacdda f55653d9 dbb9717c 02936140 625fb578
8bf3c548 df9e7073 a6900e21 9e7085cf 332659d3 ba769984 23ee3dab 59a79f16 aff6f0b5 b4b08a5c
aed8f1b2 1dffbd23 f2d4651e 91e9a6ae 9d3b9df1 5df16b60 263cebe2 8141fb26 ec74d244 f519d267
c232e551 bb09bede f3e26653 61d03eb4 8e4a0700 d21badcd 51aa99ce cfc15949 5f06d373 2a71723b
2f56aa69 13ca58e3 312857d1 0577cd0d 058e405e 6d889793 d11371a8 c84ae793 ac452aee e5bbd3e7
81e3cb84 81e3b4be ce56f835 94303e87 cbb19f6e 00578c28 d0011899 50a319a8 836374ae 90992541
bd40b1af 8f44d346 9e3a9d57 858ee792 2f348f86 ba94c7b2 6e5d7724 cf280c0f 0bc61897 e6b58448
e2a747cf 6d77654c 83b74f28 d987e0e5 966ea0d1 92aa79ee 55abd2a3 9db14913 2106baa8 a7169875
d91bc63a d0a026bc ed7b77db 98e45669 c58b1cff 33ba596a 5860aa72 e357517a c4534fc7 3c5864e2
f46ecb0e c7e74115 20ab7091 6791edb8 161b8e1d 8ca9ddf2 cfa8d843 e4a655de 1324acc8 a965c9b6
18f4844f e05d337d df8a994a ec448565 79a7d7ad 2a2b9c95 ef273947 c34791e5 41306073 931c550d
636431c8 bb1fba30 045bde41 14220961 26f8cb65 3134c7ee 72ffb690 fcb0b58b d4847653 75567a84
21396f0c c2e87a6d 61053340 7550b3b0 4a24fb51 fad6afde 2135f5f8 47c16d34 c336967f 70efba8a
acfa996a b21d6a39 010698f3 9e122a49 1c453511 36ce1bcb fac49bf7 d9a247cb 3d1fa5e6 b6c122a9
0c51bf43 70142e7c 81e0b90a 389bb9d9 af3577bc 175505a6 99ba6978 3802671b 95249aa8 48814599
82091826 e21ad79e 6350892c a7b1ec0f 7fb98dd1 b94f8b3c b23d3928 9a16f8a3 e1896e06 2edea1d1
50fb5643 652a5918 fffd6350 502cb6fa 9dd98f0e aeff86a6 0cfbfe89 4bb893c8 2f83e43f 70f9ea23
cdd7d1db a28bf7e2 075ec473 e78a8e4b f3c6554b 90da6225 5c35d4b5 155aaf67 a332aba9 f7a4b25e
379018b6 0b8e5aa8 4c509ce6 411d1e2a 0b76d03c 9e3b670e df073dd5 d3d59b82 c3c43c34 c9901d7a
d89981e0 22814611 9f214f8c 7dba1619 baf460db 6c235a16 ef61e129 9babb3e2 7aa41b8c 2210c35d
f0e89755 62ba2188 5213ee72 63240759 626f8ad7 647cbc6d acc0f4ba 2ca5b0a4 a5340dd9 51724fb8
4c297022 1c7d21cd f6448eeb 10983ba9 442b9f80 0496afd2 7cec246f 2a661a09 46422482 61c413f3
2c0bb146 e39ff53e 910cb728 94aea336 87fe5d89 374df208 a25e553a 322d5765 8ea3261f d56ff9d9
b1158e47 c0b53062 cf3ae67c 5eb86b10 85db700f 2a8ee3ea 650dc20b d9f832fd a4e2b08d cfe9f10c
c0f7b549 41cea736 63aa6994 59de517d 293c2392 a0b16416 712681e8 ee4b65d5 d6d91b0a 0cb53dde
8062c6cf 4b87b40c fb6c9e30 0c98168e edb475ff 94e73075 7d60d47a 91e31c6e 729da210 f1628f61
ce2b3e79 ba71b8a4 a37d86c5 58d89c4c d71ac72f e6970cc9 2cdb194b b7afdadb f77303f3 bc31e46d
b6fac797 16db5d0e d11a1cfb bdc4ea9c 6c51970a 4ee751a6 430e3de9 8f75e89f afc50785 5d41b0a5
a48f7f8f 4945d656 eeef919c 83007f50 dcb73363 d87c930e 46053e65 57634e7d f115ba99 5d8c8061
dc096b3c fc12d17a 794e92b2 6e51b563 73b6b3d1 7ee0dfc4 b130f1d9 8fbb58af a530960e 8e99cff9
d97a468f 1f1a00d9 48dd9c62 4c09fd4e 7aea7d61 392399e1 9241a74c 7b72990c c01ef650 c2b236da
8dbfb77b 1a2b8a29 50211c32 0a69bcde 4eff0385 ab067306 81c225d3 394edd06 6a427904 83db47f8
c30d28f3 7643b587 8452d4b1 3ae47ebf 05f16985 5905b9da 0f28357d 8b34f4ff 9f00fcc3 5176f75e
f805be33 3a86d780 1e09ec47 51ca1ea8 3b12e3b4 01341065 94c95fb3 33565145 9c3ff1e9 64b71e2f
683e5f59 cab8a925 f2f04f36 d5466951 e270dbd8 dba0caa3 6f973e9e 8090833f bc3adbbc 3298c3a9
3a313aa0 e14e33cf 9f46e1a9 7615a7ee a63476d9 81cc9d1c b17190c3 896bce82 ad1c7cd4 df740598
66e8e0c2 b1f3ba85 681363cb 3e379797 35669a0c 8f9559c9 7cc7b393 fd1363f9 c6a2c622 e28da083
e5d48dea 0c75e036 c72bd8bd 09e3a6d0 6e3e01f6 f189d0fc 9dd213d3 e6ab226f 9fe43ace 9a8a4499
976c2853 f17a50a8 b4dfd95a 3b9aa195 1b55f34e f4c148ad e6b84f8e 3ff2cc2f 42bb04bf ecc40434
9a1d3214 dea62edf 3b1cde1f aa13918a c27f1a22 dff027c0 ec377d0c 9796d240 940a7d6d 01cfd962
5433f71f 1d604c7b 88b9c2d8 80dba5f4 5d6d38e9 f5a889a0 dac1c710 cc797d49 5c45722c 1b17532c
b386e992 89adc021 cb09013c f0f3d79c e618ee5f 7068f65d e2321570 6fde6ebc aaf67740 b94206f6
2200c315 33cc9a67 ff1c7cc5 443255d1 c6521c03 e6bba40b 7efa9f16 f0114db2 47680c97 10b0995e
0495ade5 3c927f7a bd4e9105 4e78a77a 87d77606 eec7d430 93eb7fd7 76167817 24b09b86 8f1b0583
f7dd358d 3f0c6126 9a20eaf9 7e99e9cb a8591d29 f7e8b42d f0ee88b0 f3eebea8 f5fa0ba9 eaa746b6
03e6beea 2b659be2 36188b88 d1d63b9a 192c2210 0387ae73 86e7cac6 fd3ad566 9bb6606e dcda476a
4a9f689e 4312b8ef 0ac1b50a e39ade13 2e03baed 12c4eeff a418a82f a5f65fa3 265bc948 f8f4a1ad
d088841b f22cba5e e2be27e4 0098b053 388afdb0 0e1cea1b a2541257 f6ab823c 59411086 45c56685
49289b40 0ae1cdf5 7392517e 9f84eab0 53f3a5b1 039fe1b2 ff367559 0898fc63 6e39620c 9e5b0e99
a52302af f417fb10 30166580 073fd340 34c03191 dc7990ef 7e765fc4 ab9a7efb fe07bf99 cec3d09a
bb2f51af 2d761a95 0d84bc3e f755a465 c72f04ae 9479972f b5c2ad64 a1169de1 f4914be5 812b564e
5a9dd464 480c8603 2932bf98 1be05767 649e7b90 4a9dc362 fc0bc784 acc8ecd2 c6ce33f8 39fead29
87c4b40c 93883534 2f72256f 4e314786 411a75a0 0293517e d8f56d59 db677e7c b6fa14f2 4e732322
fa23d242 c5b2ee2d 6066fcf2 e0acbde8 958f3600 bd0eb019 8445cf57 74e4a694 8b353f70 415ad73b
e76d7d16 3e280978 07b967f7 6ab019b8 fa504b92 62ba496a c8c12df9 ad2827ba f31fba29 4858c826
06071ec2 8bca1365 bd1f84d6 e2a3ea4c dae18065 f302f0b0 c328a13d d01691e9 d06cb8ef 05547be2
a59f06f4 ad4698fa ee053116 c8ed7673 09301323 ac950176 2f7ad202 08313bca f723ac24 566fff0c
42d8424b 822711e5 5eefdd65 8d7803c7 cfb35b07 b3bdfea3 dbd0a6b7 ed5c8018 b616f4f7 72b9c93f
205e31b6 6a7b2ee6 f7ffb06b 79c298fc fe1efde9 fbe883de 1364b013 b4b610ca 84db6ef5 b9b5e808
1f4a75c4 349227df 59349010 b8c11197 f026b23e 579bdf14 9040fe8c 32f85479 d1a9e4ff 93cb3921
3f53621c 89f0c4bd 00848b12 fc4d5187 65e58844 e2740188 49c0dfc1 dd2d6123 3522f7cd b55b970f
de920cb9 e19f178b 3e8eefb4 71b27189 61c1ce53 d7e70125 5495b264 b942d905 6de2e848 0d16e6d6
14c44f1d 735e7170 38648142 0f074ab7 f4613018 1beffff6 007752b4 04734fbc b2456867 fc30fe3c
15081662 bfb11876 5f8fb2df fc0ab947 f9cbd350 8f4034f3 48288468 7bcf208c cfc2f901 05d52ed4
4caf5f31 f2dc4ee1 21dedaf9 8b4bac99 76a6fd40 d12bccbc 495d3d38 594e7e78 239f4336 b61c2fe1
709a4202 1f591fd5 5220bbb9 55e7154b 9f0197e2 dae5e3fc 48722aca 0a6def08 c4b94c2b cf799554
698db67c f5b64208 87eae035 0144fe6d bb71b3ff abee156c f9445b1c aed7847e e8c266d2 a60f1f6d
68e20dee 5f402973 50853253 c72d7396 dedb122b 7a0cc250 6c36e1b3 1b2db096 92fd3c00 9ea8fbc0
47bb424f eac2ac99 f136449f 08b9dfa6 4878538b f3f92b4a 5d6eea7a 49a4251f 331f4876 38281da8
3e92b638 ea79c661 5c40a72e baea7f94 5815161a 29d9d155 8f831f2b 9a50cc06 37c4f8d5 f27a136e
06b0f4ad 3d52134f 8a525468 f08e6935 ce627e8d d1a0d6cb 403cf5c5 4d3812cd 96b129b7 3a8d550d
88c1f58f 46292e88 875ca411 6df8ab62 75c6f0c5 64a4b8da 7646bdcd 3d6490ed 89e5f8d7 407b885e
87496bf8 856f33d5 c8408e8d c6cf56fe 669e522c 8eaa59bd 0a54443a b47c5a32 c93c8952 b13d8073
4ef2db82 8dd33ae2 47dd3347 dab71897 07e0c66c 4d919804 9a052e4d 3578e9e6 07ef9a1a d70d179f
fad07376 8621d12a 10e2141f eff63e45 ea79683b 78de4966 e47e3ede a9ac10e7 b3936734 9a49fcab
1311b103 8a3fb7df c49f0597 1f7b7088 5c6b86e1 d067751e ba8e0203 590589a3 d8c8a62b d2f07797
76d8d002 d7a3d5ae 4739325f 40a33929 77ef09c1 623960ae df8b8470 14131566 aa850862 99c5a775
4a0fedc5 31010672 2a5c6aec e374b825 3446406e 86ab5545 f46301d6 d442830b 3a58b391 97fec9b2
7902515e a7476f97 2eef0c21 738f563b 680ce41a 392bb44c 83bd9fae 3b669d20 ff60f6be 733d1fda
aa2e6fda d1fb68e4 71b6acea 47dd6836 745fe535 a428da0b abe5eb6a 74ec8a5c cba4a6f3 15f74c7d
95876c28 7f85b441 a7590d43 f5b55542 71abd662 2cdc6536 06768555 db50a297 6aa858ff d6637887
33131ecb 2fd0f678 f86fbb19 bc6c034d 68ca96ea f88dc645 8dd98dea f7c4c857 2c4bf82c
