{"valley":"saddle","villages":[{"works":{"valley":"headland","ground":[[{"column":0,"level":6},"chalk"],[{"column":1,"level":6},"chalk"],[{"column":2,"level":6},"chalk"],[{"column":3,"level":6},"chalk"],[{"column":4,"level":6},"chalk"],[{"column":5,"level":6},"chalk"],[{"column":6,"level":6},"chalk"],[{"column":14,"level":0},"ochre"],[{"column":13,"level":0},"ochre"],[{"column":9,"level":0},"blue"],[{"column":8,"level":0},"green"],[{"column":2,"level":0},"iron"],[{"column":1,"level":0},"chalk"],[{"column":22,"level":0},"chalk"],[{"column":7,"level":5},"ochre"],[{"column":8,"level":5},"ochre"],[{"column":9,"level":5},"ochre"],[{"column":10,"level":5},"ochre"],[{"column":11,"level":5},"ochre"],[{"column":12,"level":5},"ochre"],[{"column":19,"level":5},"green"],[{"column":20,"level":5},"green"],[{"column":19,"level":0},"blue"],[{"column":18,"level":0},"green"],[{"column":16,"level":0},"green"],[{"column":24,"level":5},"blue"],[{"column":25,"level":5},"blue"],[{"column":0,"level":4},"green"],[{"column":1,"level":4},"green"],[{"column":20,"level":1},"chalk"],[{"column":19,"level":1},"chalk"],[{"column":18,"level":1},"blue"],[{"column":5,"level":4},"blue"],[{"column":6,"level":4},"blue"],[{"column":7,"level":4},"iron"],[{"column":8,"level":4},"iron"],[{"column":9,"level":4},"iron"],[{"column":24,"level":1},"iron"],[{"column":0,"level":0},"chalk"],[{"column":25,"level":1},"iron"],[{"column":13,"level":4},"chalk"],[{"column":14,"level":4},"chalk"],[{"column":25,"level":0},"chalk"],[{"column":21,"level":0},"chalk"],[{"column":17,"level":4},"chalk"],[{"column":18,"level":4},"chalk"],[{"column":17,"level":1},"blue"],[{"column":16,"level":1},"green"],[{"column":23,"level":1},"iron"],[{"column":17,"level":0},"green"],[{"column":22,"level":1},"iron"],[{"column":24,"level":4},"green"],[{"column":25,"level":4},"green"],[{"column":0,"level":3},"ochre"],[{"column":1,"level":3},"ochre"],[{"column":2,"level":3},"green"],[{"column":3,"level":3},"green"],[{"column":4,"level":3},"green"],[{"column":5,"level":3},"green"],[{"column":6,"level":3},"blue"],[{"column":7,"level":3},"chalk"],[{"column":8,"level":3},"chalk"],[{"column":9,"level":3},"iron"],[{"column":10,"level":3},"iron"],[{"column":11,"level":3},"iron"],[{"column":12,"level":3},"iron"],[{"column":13,"level":3},"blue"],[{"column":14,"level":3},"blue"],[{"column":24,"level":0},"chalk"],[{"column":20,"level":0},"blue"],[{"column":15,"level":0},"green"],[{"column":12,"level":0},"blue"],[{"column":11,"level":0},"blue"],[{"column":7,"level":0},"green"],[{"column":21,"level":3},"ochre"],[{"column":22,"level":3},"ochre"],[{"column":23,"level":3},"ochre"],[{"column":24,"level":3},"ochre"],[{"column":25,"level":3},"ochre"],[{"column":0,"level":2},"iron"],[{"column":1,"level":2},"iron"],[{"column":2,"level":2},"ochre"],[{"column":3,"level":2},"ochre"],[{"column":4,"level":2},"ochre"],[{"column":5,"level":2},"green"],[{"column":6,"level":2},"green"],[{"column":7,"level":2},"green"],[{"column":8,"level":2},"chalk"],[{"column":9,"level":2},"chalk"],[{"column":10,"level":2},"chalk"],[{"column":11,"level":2},"chalk"],[{"column":12,"level":2},"iron"],[{"column":13,"level":2},"green"],[{"column":14,"level":2},"blue"],[{"column":23,"level":0},"chalk"],[{"column":16,"level":2},"blue"],[{"column":17,"level":2},"blue"],[{"column":18,"level":2},"blue"],[{"column":10,"level":0},"blue"],[{"column":6,"level":0},"iron"],[{"column":5,"level":0},"iron"],[{"column":4,"level":0},"iron"],[{"column":3,"level":0},"iron"],[{"column":24,"level":2},"ochre"],[{"column":25,"level":2},"ochre"],[{"column":0,"level":1},"iron"],[{"column":1,"level":1},"iron"],[{"column":2,"level":1},"iron"],[{"column":3,"level":1},"iron"],[{"column":4,"level":1},"ochre"],[{"column":5,"level":1},"ochre"],[{"column":6,"level":1},"ochre"],[{"column":7,"level":1},"blue"],[{"column":8,"level":1},"blue"],[{"column":9,"level":1},"blue"],[{"column":10,"level":1},"chalk"],[{"column":11,"level":1},"chalk"],[{"column":12,"level":1},"chalk"],[{"column":13,"level":1},"green"],[{"column":14,"level":1},"green"]],"raw":[],"fired":[],"walls":[[{"origin":{"column":16,"level":3},"layer":"chalk","firing":"sawdust"},{"origin":{"column":17,"level":3},"layer":"chalk","firing":"sawdust"}],[{"origin":{"column":15,"level":4},"layer":"chalk","firing":"open"},{"origin":{"column":15,"level":3},"layer":"blue","firing":"sawdust"}],[],[{"origin":{"column":2,"level":4},"layer":"blue","firing":"sawdust"},{"origin":{"column":3,"level":4},"layer":"blue","firing":"sawdust"},{"origin":{"column":4,"level":4},"layer":"blue","firing":"sawdust"},{"origin":{"column":19,"level":4},"layer":"ochre","firing":"open"}],[{"origin":{"column":20,"level":4},"layer":"ochre","firing":"open"},{"origin":{"column":21,"level":1},"layer":"chalk","firing":"sawdust"}],[],[],[{"origin":{"column":11,"level":4},"layer":"ochre","firing":"sawdust"},{"origin":{"column":12,"level":4},"layer":"ochre","firing":"sawdust"},{"origin":{"column":10,"level":4},"layer":"ochre","firing":"sawdust"},{"origin":{"column":21,"level":4},"layer":"green","firing":"open"}],[{"origin":{"column":23,"level":4},"layer":"green","firing":"open"},{"origin":{"column":6,"level":5},"layer":"chalk","firing":"sawdust"}],[],[],[{"origin":{"column":21,"level":2},"layer":"iron","firing":"open"},{"origin":{"column":22,"level":2},"layer":"iron","firing":"open"},{"origin":{"column":23,"level":2},"layer":"iron","firing":"open"}],[{"origin":{"column":4,"level":5},"layer":"chalk","firing":"sawdust"},{"origin":{"column":5,"level":5},"layer":"chalk","firing":"sawdust"}],[{"origin":{"column":16,"level":4},"layer":"chalk","firing":"open"},{"origin":{"column":18,"level":3},"layer":"chalk","firing":"open"}],[{"origin":{"column":23,"level":5},"layer":"blue","firing":"sawdust"},{"origin":{"column":0,"level":5},"layer":"blue","firing":"sawdust"}],[],[],[{"origin":{"column":2,"level":5},"layer":"blue","firing":"open"},{"origin":{"column":3,"level":5},"layer":"blue","firing":"open"}],[{"origin":{"column":20,"level":3},"layer":"iron","firing":"sawdust"},{"origin":{"column":20,"level":2},"layer":"iron","firing":"sawdust"}],[{"origin":{"column":22,"level":5},"layer":"green","firing":"sawdust"},{"origin":{"column":19,"level":3},"layer":"iron","firing":"sawdust"}],[{"origin":{"column":1,"level":5},"layer":"blue","firing":"sawdust"},{"origin":{"column":19,"level":2},"layer":"chalk","firing":"sawdust"}],[],[],[],[{"origin":{"column":21,"level":5},"layer":"green","firing":"open"},{"origin":{"column":22,"level":4},"layer":"green","firing":"open"}],[{"origin":{"column":15,"level":2},"layer":"blue","firing":"open"},{"origin":{"column":15,"level":1},"layer":"green","firing":"sawdust"}]]},"homes":[{"family":0,"plot":{"from":0,"to":2}},{"family":1,"plot":{"from":24,"to":26}},{"family":2,"plot":{"from":13,"to":15}},{"family":3,"plot":{"from":19,"to":21}},{"family":4,"plot":{"from":17,"to":19}},{"family":5,"plot":{"from":11,"to":13}},{"family":6,"plot":{"from":7,"to":9}},{"family":7,"plot":{"from":3,"to":5}}],"day":17},{"works":{"valley":"saddle","ground":[[{"column":15,"level":6},"iron"],[{"column":16,"level":6},"chalk"],[{"column":17,"level":6},"chalk"],[{"column":18,"level":6},"chalk"],[{"column":19,"level":6},"chalk"],[{"column":20,"level":6},"chalk"],[{"column":21,"level":6},"iron"],[{"column":25,"level":0},"ochre"],[{"column":1,"level":5},"ochre"],[{"column":2,"level":5},"ochre"],[{"column":3,"level":5},"ochre"],[{"column":4,"level":5},"ochre"],[{"column":11,"level":5},"ochre"],[{"column":12,"level":5},"ochre"],[{"column":13,"level":5},"iron"],[{"column":14,"level":5},"iron"],[{"column":15,"level":5},"chalk"],[{"column":16,"level":5},"chalk"],[{"column":17,"level":5},"blue"],[{"column":18,"level":5},"blue"],[{"column":19,"level":5},"blue"],[{"column":20,"level":5},"chalk"],[{"column":21,"level":5},"chalk"],[{"column":22,"level":5},"iron"],[{"column":23,"level":5},"iron"],[{"column":24,"level":5},"ochre"],[{"column":25,"level":5},"ochre"],[{"column":0,"level":4},"iron"],[{"column":1,"level":4},"iron"],[{"column":2,"level":4},"iron"],[{"column":3,"level":4},"ochre"],[{"column":4,"level":4},"ochre"],[{"column":5,"level":4},"ochre"],[{"column":6,"level":4},"ochre"],[{"column":7,"level":4},"ochre"],[{"column":8,"level":4},"ochre"],[{"column":9,"level":4},"ochre"],[{"column":10,"level":4},"ochre"],[{"column":11,"level":4},"iron"],[{"column":12,"level":4},"iron"],[{"column":13,"level":4},"chalk"],[{"column":14,"level":4},"chalk"],[{"column":15,"level":4},"blue"],[{"column":16,"level":4},"blue"],[{"column":17,"level":4},"green"],[{"column":18,"level":4},"green"],[{"column":19,"level":4},"green"],[{"column":20,"level":4},"blue"],[{"column":21,"level":4},"blue"],[{"column":22,"level":4},"chalk"],[{"column":23,"level":4},"chalk"],[{"column":24,"level":4},"iron"],[{"column":25,"level":4},"iron"],[{"column":0,"level":3},"chalk"],[{"column":1,"level":3},"chalk"],[{"column":2,"level":3},"iron"],[{"column":3,"level":3},"iron"],[{"column":4,"level":3},"iron"],[{"column":5,"level":3},"iron"],[{"column":6,"level":3},"ochre"],[{"column":7,"level":3},"ochre"],[{"column":8,"level":3},"ochre"],[{"column":9,"level":3},"iron"],[{"column":10,"level":3},"iron"],[{"column":11,"level":3},"iron"],[{"column":12,"level":3},"chalk"],[{"column":13,"level":3},"chalk"],[{"column":14,"level":3},"blue"],[{"column":15,"level":3},"blue"],[{"column":16,"level":3},"green"],[{"column":17,"level":3},"green"],[{"column":18,"level":3},"ochre"],[{"column":19,"level":3},"green"],[{"column":20,"level":3},"green"],[{"column":21,"level":3},"blue"],[{"column":22,"level":3},"blue"],[{"column":23,"level":3},"blue"],[{"column":24,"level":3},"chalk"],[{"column":25,"level":3},"chalk"],[{"column":0,"level":2},"blue"],[{"column":1,"level":2},"blue"],[{"column":2,"level":2},"chalk"],[{"column":3,"level":2},"chalk"],[{"column":4,"level":2},"chalk"],[{"column":5,"level":2},"iron"],[{"column":6,"level":2},"iron"],[{"column":7,"level":2},"iron"],[{"column":8,"level":2},"iron"],[{"column":9,"level":2},"iron"],[{"column":10,"level":2},"chalk"],[{"column":11,"level":2},"chalk"],[{"column":12,"level":2},"blue"],[{"column":13,"level":2},"blue"],[{"column":14,"level":2},"green"],[{"column":15,"level":2},"green"],[{"column":16,"level":2},"ochre"],[{"column":17,"level":2},"ochre"],[{"column":18,"level":2},"ochre"],[{"column":19,"level":2},"ochre"],[{"column":20,"level":2},"ochre"],[{"column":21,"level":2},"green"],[{"column":22,"level":2},"green"],[{"column":23,"level":2},"blue"],[{"column":24,"level":2},"blue"],[{"column":25,"level":2},"blue"],[{"column":0,"level":1},"green"],[{"column":1,"level":1},"green"],[{"column":2,"level":1},"blue"],[{"column":3,"level":1},"blue"],[{"column":4,"level":1},"chalk"],[{"column":5,"level":1},"chalk"],[{"column":6,"level":1},"chalk"],[{"column":7,"level":1},"chalk"],[{"column":8,"level":1},"chalk"],[{"column":9,"level":1},"chalk"],[{"column":10,"level":1},"blue"],[{"column":11,"level":1},"blue"],[{"column":12,"level":1},"green"],[{"column":13,"level":1},"green"],[{"column":14,"level":1},"ochre"],[{"column":15,"level":1},"ochre"],[{"column":16,"level":1},"iron"],[{"column":17,"level":1},"iron"],[{"column":18,"level":1},"iron"],[{"column":19,"level":1},"iron"],[{"column":20,"level":1},"iron"],[{"column":21,"level":1},"ochre"],[{"column":22,"level":1},"ochre"],[{"column":23,"level":1},"green"],[{"column":24,"level":1},"green"],[{"column":25,"level":1},"green"],[{"column":0,"level":0},"green"],[{"column":1,"level":0},"green"],[{"column":2,"level":0},"green"],[{"column":3,"level":0},"green"],[{"column":4,"level":0},"blue"],[{"column":5,"level":0},"blue"],[{"column":6,"level":0},"blue"],[{"column":7,"level":0},"blue"],[{"column":8,"level":0},"blue"],[{"column":9,"level":0},"blue"],[{"column":10,"level":0},"green"],[{"column":11,"level":0},"green"],[{"column":12,"level":0},"ochre"],[{"column":13,"level":0},"ochre"],[{"column":14,"level":0},"iron"],[{"column":15,"level":0},"iron"],[{"column":16,"level":0},"iron"],[{"column":17,"level":0},"chalk"],[{"column":18,"level":0},"chalk"],[{"column":19,"level":0},"chalk"],[{"column":20,"level":0},"iron"],[{"column":21,"level":0},"iron"],[{"column":22,"level":0},"iron"],[{"column":23,"level":0},"ochre"],[{"column":24,"level":0},"ochre"]],"raw":[{"origin":{"column":0,"level":5},"layer":"ochre","firing":"open"}],"fired":[],"walls":[[],[],[],[],[],[],[],[],[],[],[],[],[],[],[],[],[],[],[],[],[],[],[],[],[],[]]},"homes":[],"day":1}]}
