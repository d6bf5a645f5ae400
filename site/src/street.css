#street { display: block; width: 100%; height: clamp(11rem, 50dvh, min(30rem, 72vw)); background: #cfc7b4 }
