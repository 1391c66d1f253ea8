9263ccb1 0ce4cc51 28d9da29 f5fb52e4 db96dfcf cdd9a44b fb3765fd 555d5931 a3477f80 7ed79384
49e64568 0d56003c 665db4e9 f52aef06 3a97f875 dfb2137b c6146321 5562e110 bd9c6853 5aaf2067
8bb422be d7a35365 5bd9ee61 533317cf 6bc28f82 9ae1dd5e 7b1143de ecc5a2ab 68e4b74b a83e2ba4
cfa3641c 8204d583 d971f571 b5e3d052 8cbdbab9 4a2a8717 c00e02a0 16b534a1 00bec484 204d4a8f
dee8c04a 3a05ca66 937ae6cc 8129de37 639e4f59 e88c1e67 082345d9 5f1d7632 93cf4e2f a85f507a
7cc3c877 cc1fe74b 7ec6fdde e9892f0f e1299ce5 3822242d 18b5c406 1ad91d07 59eb88f3 448a7810
f6b86cdf 93e475a1 8308e558 159dff1f 2822eed0 9c915993 949a9894 dfa58864 004154e8 9955b9d5
37893b86 06469ec0 f20d6421 477eab42 260d2579 58213a1c 349f748f 80d78b0d 35fa5f42 ff71c831
0b3bc10d 66d749bd bf511f33 2e56bbca b78df695 2c26ad29 384e4525 d6522002 edbb5ac3 4525ea30
e6a9de38 a75ebde8 88fb9be3 cdcc70d0 88b8fc20 b10418a5 b458cc30 123e75c7 b3494b4e c3c54960
94f4e8eb 8074bf32 9dac090d c23176f4 2ecf05c4 9d092028 6cb91967 f67476e8 cba49cc8 a1529a3d
6ef49621 4f0ef07c 5c9e2f96 13fe05da 07dd0072 b63d98f1 3840e872 a5868c25 f300150f be4f2850
fd616547 478fd859 ec6522f0 c532870c 1c5008d2 526dd2f7 7042b2aa 3b4574b1 0d110c43 47f83726
11da90b3 1a29e0b2 7184f5fe 796205b8 381de40f 5ab4c7c4 e98a945b 7dc43a30 a536af7a d4ac04f0
f94291f3 13560baf 5b5104ca 00398156 6d00a415 43c0f50f 6e51b2ec 18386264 2e9890f8 f5367674
8d57773b e9ae0d8f f1a4f4b4 ba539711 f168aa47 44cad0e3 70a43efd f4f047dd 2092fa5d 9670b837
d77e7597 64dd1c3d beb34faf a8280ce9 f1e87ab2 6c8f8c8c cce264af fa1b70ad 10191913 83a94513
ed9ee23e 580285f9 b3d58794 5f0111aa 0a1e5153 df216232 2329d44a 2c50b011 a65bd199 bd461af5
e4102b58 b0637eff 91b1f1d1 ce114143 8486a1bc cb4eaef7 a39e0f4d dce29708 ef01f077 6a38fccf
f33a0662 f7fd10f8 ec34e580 8972f1ca 1386ab4f c58e03d5 99e5a15b c6865bbf 4762501a d54273eb
bf6d9a26 f6186ee7 b44ffb9e 1057a7f5 16822e55 0f8b46e9 03aa5587 5a87e5f6 3c0ac5c0 41fcca18
823ce180 0e73b7b9 8e5af705 ecb2be1b 7894c70f 37d33190 aace2950 6447d5a4 1409afcc b99f000e
3a3c8f44 57849254 7a38de80 5d1996ed 4f8cfce1 0b1e23cd 93e64c3e 3a7c7a98 9c5caf69 1ed94ac1
5aa68129 8e882a52 73f0438e 85cecbb9 716038dd 6963542d 31c598dc 866e8cf1 e6a86898 8548fb89
013045c0 b12ad015 dc346fa0 afa6d333 5fc7570e c3255aa1 ec6d0930 14db5374 b2229a99 2d6cd89c
2b12d9e3 4eb45475 9f258d53 77131538 e98b618c 51cb2cc1 b27514a7 9ef803d9 08d2812c e87bf1db
127e31fe 0e67d44b bbd90856 9835ab42 40e5fa57 5430fb8a 177d74d1 ed45a4cd 1e394edb 5ec3bd1e
29a5b3b4 e8d83a25 0d8d1485 7d3b1018 2da882ef 965ed718 66b57ec4 c950c6af 7bdc2ba7 10aac855
346c157c 5909eea4 442fcbb0 1c399e30 4d193457 96b20d41 86345f2e 409471c2 5b6688de 54d24da2
a8d613ad 2a594232 e326162c 262e7b20 d79c0959 0be39bcd e4996b78 86074a7e 4a87634b 8a1289fe
05a1905b b78adee1 2d481129 e7402f60 9cda3c17 b943182d d07b9c57 116b737c 1a1849b9 f14ee48c
77e6a763 559b873d 31f9f70c 1dc067ab 5b5bf5a0 ac4e95c2 bbc03d68 2025e716 4e950ead a30cf604
93de21ee 73633c2c 446c53c9 f2330b23 2aeac630 586ae2ee 29f4269e 84a080ee f6dc1842 61995fe0
5fc03da2 49893d10 dd447faf 995cdb60 d3600d34 5048eed2 127501dd ae5aef99 5dc93c4a 4db36bc2
89d35e92 59e2e7d7 13cefc86 abaa222e 115c26a0 b4018e68 d7d42740 72135abc 51fe5168 68ab990f
c41df8fe 1227a2ed e26f245a bc5edcb1 d1416461 26cc9488 9cc49935 eca4dce1 f260d351 1c25ad65
8e6fd2ed 6f8725e2 e7de7821 a3929cb7 085327c5 fe9aa3a9 8e76c2a9 04a7f9b4 faffb201 6a0e8306
429b465c 6b00f97b bf657a0c 259c6cfc b6861c81 701c03bb 2017fd94 066fc5ad 2f36aeb5 dc811e6e
aefd7b96 82b8b251 8dbb3548 f97b42bd 5b98e149 2c5cfd61 5c8083d0 862f98d3 89060fc5 fafb0422
5b9afb5e 412e4012 e68fafd4 ddeee6a2 5a9c8640 31ff4d3e 5bcb4527 24d2bcd5 239e9ccb dc404869
992efb10 7502d9d3 0007624b 1c194a3f f23a0d74 8ae94584 0098d088 23e2d2ed eb619045 2a4f42e3
7fc98f5f b9491063 5f3f76c9 42b464ba 114ee7a7 617850fa f386abca c671cddc da51e185 161b9582
b20d47ee 39a00e96 77687c1d 5dbea82d fb798742 3ba56530 de422e56 6a0d945b 821e277e 3dd11122
01e75ab6 fff5d9a9 e0beb53f df787052 90cf1339 7e1b56e3 983cfcbb cfdc9281 230bfb0f 4718b63d
5093fd85 c5356f17 cdd96a0c c84b5187 3fe14c3f f39159b4 0d628b50 1ad5c66f eaee7edb a58bda08
0f325e89 94c9be72 70b53b4b d70e52bb 2014d045 e0f7af2b 76459936 41a623d0 75d6f78b 7881ce38
ce1015c4 f125784b 7b13e449 3e25417d c72bf04c 8109bcd3 c791b190 5ee32ddf 879a188f d925c820
cd929406 ca0ba752 98c302ed 45257767 a6ffb482 6d9e1382 14dee493 8f447211 23e266b1 3e2fc8d1
25b866b2 7ebb2044 9d38bd55 2157a66a f2647119 5170cb53 075852cc 550408f4 99863651 6da963d6
cb0b5dfe 78896a6b e6b75f56 362b4786 d24ea3c8 d4f97449 efaa7e4b def64e8c 0e9fa870 f00b0da2
97122024 bd3d57e4 79bc7516 892a6ec7 ad1b9a98 4a92d8b3 291311ab 12d05b5a 94eef4e8 ad9c06d1
0ace5e9b a51a1e5e b1cc5b7b 0041f645 b11ecc40 456fda67 68b5575c 53889c76 04524fea 8271351b
0a9e554e 78eb89a3 320a1f4e 6f0f6c18 fb5579d1 f0f2679f f40c6b7e f6a8c69f c8b27df6 97cbbc84
15e177ca 1e723e33 979e9b32 c9b1d0e3 895cd252 3c44f691 8357ca04 94cb8a74 e408fda8 e26cec75
2f1b5188 d0fdfa28 26a22465 f47f4575 cc786c3e 9f36e016 5dd9d2e1 710cc2b5 7f809dbb d316ad4e
c7db58c8 88b38e12 379997ba 3594ee14 800a413b fc86d5a3 02ca751b 9a7f1acb 3e49129e fe329838
0b2cc69d 9179415d cae19626 20e8d695 eb803682 bf6bd40d 324f3a78 38c223cd 16969379 32f706d8
136e1e67 7a3d7bc0 5ea68849 a945be8d a45f8fce 869e44b1 fe90e498 477050d1 84f7ddaa ebb52766
839495a9 adbf43be d6c63696 4d3b7de7 6021e59a b6859882 67be2591 a58a3fa7 dc1f1528 26187041
40ce2ed5 073cd390 6bcc49f8 13d6fc08 e7814164 7fd0c06c d652ae96 f5941602 dd100e04 9f8e11d9
86982a8f 61f3b3af 73b20761 40d2906f 0a50cc10 25baed29 b5625951 9224608b 831ee12f 40474dce
dd48b67b dee2640e a75d62e1 ccbb84a6 afe5fe54 97961559 9172fd1c a14040ff 2df28593 4e303b19
88d425ef 11e34a31 fe24df9d 0f2db086 dcab3008 685885bd 1512209e f220b531 66766314 956f0162
44497f89 1cdbfd5d 4810d441 47419a2d 7c9f7e05 0ba09453 1d7cc2b8 ff6b6ad1 903a5950 7bb9419a
5b5903ac 04c3ddc6 2e2c1216 f97347a8 e1ca94fc 914d39dd b5bd3607 dabc541c 8ce6b624 03b6a769
bd02b24a d8296611 bb033df5 306023c4 59e22b77 80aa0307 f0534710 35064a56 762da802 b6dcc401
e5422552 f68205dc 9b2d4bd0 6b3b2ddc c4ecfac2 2d405a9c b6abb01e f9c65a0f 3e24860e 8941eac9
584a0b6e 2c3be2b1 470188ab 4bfc3d35 dd91aab0 38bfc2ca 10b63972 003ad9b8 04f39c3e edb5bb4f
e665d963 4a3142b5 971a3914 8b047846 bc872fb4 31c6c424 cb910b87 63d64127 53382488 a6e20f36
421e3b7b 41928769 c967e6e0 b43f2843 5d362684 3d2df111 5ae67034 e2d3f1f1 ea62466b 77107035
5fccad0c 8231cbb5 9fb8c781 2e853ef4 7a4d6ccd 14bc42db 2192fa4a 8fe496fb ce2722b0 0a820c29
aa582bc2 88467649 4e16c937 854a341a af2c7503 1b4d389b aad5b9c9 23374f52 c78d114a 0a6b9fa1
b8b63b5b b6355021 37061fdd 8169883f 9d6e039f 7d37f36e cd98dc5b 07ce44fe 1142d2f7 fa9d3b41
001b653c cbb3484a e28e37bd 3b9b9170 8c9d46be def4236c 538b17be 0d198ae8 38ad3fcc 5564eec6
d09bb5f0 64a8b938 7afe8f97 6b4cc933 df445fe3 50bd8bc5 883d701b 1fddc440 9ec48719 a5b3dcf0
d5375902 011926f1 5a1aa51c f9f97dd9 d2760349 c6749591 d7f571c9 f1a00457 7a958541 9260129e
f6eac861 0b0e71bf 965655cb 3701c58b 620b81f0 4bcb3655 117f3476 26df2853 7a58b948 17a94fc4
ff46b35b 4eeeeb8b ad9d7794 3c4079bf bef851f2 057db82e 082fd0a1 c415baac fdfb1d69 dd18292e
3df301fd 9e7dd1aa 713a0d02 e6af8840 e83249bf 00d566b9 b554e3d2 42952aeb 56ade959 02b3b335
e3223e0d 9edc708c 21d6042f 63db526d 6a994427 f870c7e3 f91ba40e fdacc7ae fc1cdb66 f5aa6021
e18eeaa4 0f09ca40 04442964 b9bd31d2 d571e9eb 99eac21b dce4642a 641fa1cd b28fe44a 8b2cf14d
19cdc1f8 df5e6e7a 2a540343 a1989226 fce17c13 4a94b2cb 835fa7ad 2589262f 7f8be3d3 a06d1280
b3424740 62f5e2a4 8b8cd9f4 f964ac34 b9e2c775 48ec988e 16c09935 5b088116 6497a4c8 b61ea104
5de18df7 fd68e014 1660b958 54a4fcc4 024f0a12 d865a728 0b9885e5 396e43d4 5c4f7506 a7403219
c8afc69b 35476357 8aee4a08 5c5ff74d ff2dfbb0 d6094713 e86c24d9 49b8c160 891221d4 137137de
16b8e3b0 9c779f2c e465c461 ca2b6aeb c9460159 55f1fe73 986a3f66 2a722125 7cc87976 7ebc41ee
56779d9f e05f48aa fd5968b7 cab980c7 b943aca2 ab52b934 5e002fbd 76f995d2 f015b463 a7bf6fc5
ba0dbd04 142bc190 ac612e93 7bb8b20c c99a153a 28cda14d deef8eb0 26fe7a35 21e3f9a8 e63e9965
aa3f83d4 068568f3 3137bc7b 69c323e8 b44ddf5c 76cdaa4f 9aa91ca1 740f1183 fafc44c3 df0f70a4
11eff81c ad12f9be 567bf2e1 2cf61164 bec526c3 0ca6cab4 365c1c55 64d41f12 5df56fd3 fedf4711
003b0e2b fb4a3203 95af035b 3577f505 82cb4103 2580d4db ea160f1e 1e948d8a 8ebdb6f8 10f0d224
4f8a6c52 1865a1aa 4c8b5606 acce1e63 04d671e0 3ec57e7a 513434df d6cfc4ee 7b16c020 3cc1214d
a70b20d4 b3b93331 1260402d b5dee7b1 da0a6bc8 fc589d81 a7f2fdfe 5a590c0e 084c3359 374a38d9
8992ec62 b51b8744 b67f7fba e662aea1 83130396 a4fc57bd e589f19f da404987 529065ac 748d86f0
586d674d 5d9e6497 02770d65 a6ae092c 4d5cda2c 24e39c26 542e3e60 9bbeaef6 884319df f82cb432
644cb8ee 69cd37b3 79da17f8 5fcda110 deb41943 c8036552 36eb6639 10f09270 5ea58a5d 52655256
5fc64527 e31d84a4 4398a1e2 688848dc fd71eebd 58c4fd73 3fa6385b 51ecc610 6c21878f 220f8900
d3b3ab36 42798ecb e0cecd56 b43d3961 312f14ab 8960afd8 e823010d 40d83c23 30a86f1d 3fef85d4
55126d15 ccff3757 6e33c8c8 eaae4996 a4fbd546 d9d5824c 9fd22954 4a7dee04 cbe714cf affe2c5d
3624e29d e7efe72c e49c98fe d106af37 ae63e2cf 87c390ec 65cddc0d 075d1c29 bfa49012
