Maðr hét Bárðr. Hann var mikill maðr ok sterkr ok vel vígr. Hann bjó í Dal.
Þat var einn dag um sumarit, at Bárðr reið til þings. Nú er þar til máls at taka,
at Grímr sat heima. Líðr nú vetrinn, ok er nú kyrrt um hríð.
Ok lýkr hér þessi sögu.
