.shot { display: grid; justify-items: start; line-height: 1.35; padding-block: .2rem }
