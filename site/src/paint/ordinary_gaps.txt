Ancient basement, Diamond ore: 76 88 107 109
Ancient basement, Red Beds: 87 104 134 150
Diamond ore, Red Beds: 153 180 224 234
Ancient basement, Pale Beds: 129 152 201 209
Diamond ore, Pale Beds: 159 187 240 237
Red Beds, Pale Beds: 123 145 194 203
Ancient basement, Slate-blue Sill: 81 98 135 130
Diamond ore, Slate-blue Sill: 102 121 155 163
Red Beds, Slate-blue Sill: 118 140 189 185
Pale Beds, Slate-blue Sill: 206 248 336 334
Ancient basement, Black Dike: 119 145 199 200
Diamond ore, Black Dike: 154 183 236 249
Red Beds, Black Dike: 128 155 216 212
Pale Beds, Black Dike: 236 284 390 393
Slate-blue Sill, Black Dike: 50 61 81 88
Ancient basement, Violet Dike: 66 80 109 111
Diamond ore, Violet Dike: 79 95 127 128
Red Beds, Violet Dike: 110 130 164 175
Pale Beds, Violet Dike: 188 226 302 307
Slate-blue Sill, Violet Dike: 56 68 89 90
Black Dike, Violet Dike: 97 117 151 161
Ancient basement, Quartz Fault: 203 238 303 314
Diamond ore, Quartz Fault: 211 248 316 320
Red Beds, Quartz Fault: 221 258 331 343
Pale Beds, Quartz Fault: 97 110 127 138
Slate-blue Sill, Quartz Fault: 282 334 434 442
Black Dike, Quartz Fault: 320 380 498 511
Violet Dike, Quartz Fault: 254 301 395 402
Ancient basement, Raven Fault: 170 212 302 301
Diamond ore, Raven Fault: 198 241 326 334
Red Beds, Raven Fault: 180 221 314 315
Pale Beds, Raven Fault: 290 355 496 499
Slate-blue Sill, Raven Fault: 93 117 171 178
Black Dike, Raven Fault: 53 68 104 103
Violet Dike, Raven Fault: 137 170 237 242
Quartz Fault, Raven Fault: 374 450 603 614
Ancient basement, Turquoise Fault: 93 111 147 147
Diamond ore, Turquoise Fault: 86 100 131 135
Red Beds, Turquoise Fault: 156 183 235 238
Pale Beds, Turquoise Fault: 123 145 187 177
Slate-blue Sill, Turquoise Fault: 139 168 229 234
Black Dike, Turquoise Fault: 180 217 296 307
Violet Dike, Turquoise Fault: 140 169 231 234
Quartz Fault, Turquoise Fault: 175 204 251 251
Raven Fault, Turquoise Fault: 227 279 392 402
Ancient basement, Sulfur Fault: 182 213 271 277
Diamond ore, Sulfur Fault: 227 264 327 335
Red Beds, Sulfur Fault: 169 200 263 270
Pale Beds, Sulfur Fault: 85 95 107 119
Slate-blue Sill, Sulfur Fault: 254 301 395 398
Black Dike, Sulfur Fault: 276 330 440 443
Violet Dike, Sulfur Fault: 247 291 377 386
Quartz Fault, Sulfur Fault: 123 139 156 175
Raven Fault, Sulfur Fault: 328 399 544 545
Turquoise Fault, Sulfur Fault: 170 196 239 238
Ancient basement, Diamond Pipe (barren stem): 59 70 91 93
Diamond ore, Diamond Pipe (barren stem): 102 117 140 154
Red Beds, Diamond Pipe (barren stem): 102 123 165 162
Pale Beds, Diamond Pipe (barren stem): 159 186 247 239
Slate-blue Sill, Diamond Pipe (barren stem): 63 77 106 107
Black Dike, Diamond Pipe (barren stem): 88 111 157 159
Violet Dike, Diamond Pipe (barren stem): 94 112 147 153
Quartz Fault, Diamond Pipe (barren stem): 241 283 357 367
Raven Fault, Diamond Pipe (barren stem): 139 176 259 257
Turquoise Fault, Diamond Pipe (barren stem): 96 113 146 155
Sulfur Fault, Diamond Pipe (barren stem): 199 235 302 302
