{
  "deps/extra/code_view/code_view.Say.code: Code": "Código",
  "deps/extra/code_view/code_view.Say.copy_code: Copy code": "Copiar o código",
  "deps/extra/sortable/sortable.Say.sortable_canceled: Canceled. {row} is back at {at} of {count} in {list}.": "Cancelado. {row} voltou à posição {at} de {count} em {list}.",
  "deps/extra/sortable/sortable.Say.sortable_dropped: Dropped {row}, {at} of {count} in {list}.": "Você soltou {row} na posição {at} de {count} em {list}.",
  "deps/extra/sortable/sortable.Say.sortable_gone: {row} is no longer in {list}.": "{row} não está mais em {list}.",
  "deps/extra/sortable/sortable.Say.sortable_handle: Move {row}": "Mover {row}",
  "deps/extra/sortable/sortable.Say.sortable_lifted: Picked up {row}, {at} of {count} in {list}. The arrow keys move it, Space drops it, and Escape cancels.": "Você pegou {row}, {at} de {count} em {list}. As setas movem, Espaço solta e Esc cancela.",
  "deps/extra/sortable/sortable.Say.sortable_moved: {row} is {at} of {count} in {list}.": "{row} está na posição {at} de {count} em {list}.",
  "document: Garbage Collection for Lessons": "Coleta de Lixo para Aulas",
  "site/src/lesson/examples.Say.cycles_dropped: Now the program lets Ana go. She and Bia still hold each other.": "Agora o programa solta Ana. Ela e Bia ainda apontam uma para a outra.",
  "site/src/lesson/examples.Say.cycles_gone: That doesn't save them from the next collection.": "Isso não as salva da próxima coleta.",
  "site/src/lesson/examples.Say.cycles_heap: Something points at every object here, so counting references would free nothing.": "Todo objeto aqui tem alguém apontando para ele, então contar referências não liberaria nada.",
  "site/src/lesson/examples.Say.cycles_marked: Marking goes round Ana and Bia just once, since it only shades what's white.": "A marcação passa por Ana e Bia uma única vez, pois só pinta o que é branco.",
  "site/src/lesson/examples.Say.cycles_swept: Nothing led to the ring, or to Eco, which only holds itself. They're all freed.": "Nada levava ao anel, nem a Eco, que só aponta para si. Todos são liberados.",
  "site/src/lesson/examples.Say.cycles_title: Cycles": "Ciclos",
  "site/src/lesson/examples.Say.floating_born: An object that's made during a collection is born black.": "Um objeto criado durante a coleta já nasce preto.",
  "site/src/lesson/examples.Say.floating_cut: The program cuts off a branch, but the collector has already found B.": "O programa corta um galho, mas o coletor já tinha encontrado B.",
  "site/src/lesson/examples.Say.floating_freed: They're unreachable when the next collection starts, so that one frees them.": "Eles estão inalcançáveis quando a próxima coleta começa, e é ela que os libera.",
  "site/src/lesson/examples.Say.floating_heap: Every object in this tree is in use as the collection starts.": "Todos os objetos desta árvore estão em uso quando a coleta começa.",
  "site/src/lesson/examples.Say.floating_kept: B and D survive, though they're garbage. Keeping too much is the safe mistake.": "B e D sobrevivem, embora sejam lixo. Guardar demais é o erro seguro.",
  "site/src/lesson/examples.Say.floating_title: Floating garbage": "Lixo flutuante",
  "site/src/lesson/examples.Say.lost_barrier: Once more, with the write barrier on. The same write turns C gray.": "De novo, agora com a barreira de escrita. A mesma escrita deixa C cinza.",
  "site/src/lesson/examples.Say.lost_colors: Black is finished, gray is waiting to be scanned, and white hasn't been seen.": "Preto já foi examinado, cinza está na fila e branco ainda não foi visto.",
  "site/src/lesson/examples.Say.lost_copy: The program gives A a reference to C. But A is black, and won't be scanned again.": "O programa dá a A uma referência para C. Mas A é preto e não será examinado de novo.",
  "site/src/lesson/examples.Say.lost_freed: The sweep rightly frees the cycle. It frees C too, and leaves A.last dangling.": "A varredura libera o ciclo, como deve. Mas libera C também, e A.last fica pendente.",
  "site/src/lesson/examples.Say.lost_heap: The program can reach A, B and C through list. D and E only hold each other.": "O programa alcança A, B e C a partir de list. D e E só apontam um para o outro.",
  "site/src/lesson/examples.Say.lost_hidden: Now B lets go, and the only way to C is through an object that's already black.": "Agora B solta C, e o único caminho até ele passa por um objeto que já é preto.",
  "site/src/lesson/examples.Say.lost_saved: This time C survives, and only the garbage goes.": "Desta vez C sobrevive, e só o lixo vai embora.",
  "site/src/lesson/examples.Say.lost_title: The lost object": "O objeto perdido",
  "site/src/lesson/narration.Say.all_white: Every object is white, since the collector hasn't looked at any of them yet.": "Todos os objetos são brancos, pois o coletor ainda não olhou para nenhum.",
  "site/src/lesson/narration.Say.barrier_off: Barrier off": "Barreira desligada",
  "site/src/lesson/narration.Say.barrier_on: Barrier on": "Barreira ligada",
  "site/src/lesson/narration.Say.born_black: {name} is born black, so this collection will leave it alone.": "{name} nasce preto, então esta coleta não vai liberá-lo.",
  "site/src/lesson/narration.Say.caught_up: It first makes up for what it missed, and shades {names} gray.": "Antes, ele recupera o que deixou passar e pinta {names} de cinza.",
  "site/src/lesson/narration.Say.copied: {name} is a copy of {original}.": "{name} é uma cópia de {original}.",
  "site/src/lesson/narration.Say.draw: Draw {name}": "Desenhar {name}",
  "site/src/lesson/narration.Say.drawing: The drawing": "O desenho",
  "site/src/lesson/narration.Say.erase: Erase {name}": "Apagar {name}",
  "site/src/lesson/narration.Say.finish: End the collection": "Encerrar a coleta",
  "site/src/lesson/narration.Say.finished: The survivors turn white again, ready for the next collection.": "Os sobreviventes voltam a ser brancos, prontos para a próxima coleta.",
  "site/src/lesson/narration.Say.floating: {count, plural, one {{names} is unreachable but black, so it waits for the next collection.} other {{names} are unreachable but black, so they wait for the next collection.}}": "{count, plural, one {{names} é inalcançável, mas é preto, então fica para a próxima coleta.} other {{names} são inalcançáveis, mas são pretos, então ficam para a próxima coleta.}}",
  "site/src/lesson/narration.Say.hid: {count, plural, one {{names} is now hidden: the program can reach it, but the collector can't find it.} other {{names} are now hidden: the program can reach them, but the collector can't find them.}}": "{count, plural, one {{names} ficou escondido: o programa o alcança, mas o coletor não o encontra.} other {{names} ficaram escondidos: o programa os alcança, mas o coletor não os encontra.}}",
  "site/src/lesson/narration.Say.not_marking: The collector isn't marking, so there's nothing to tell it.": "O coletor não está marcando, então não há o que avisar.",
  "site/src/lesson/narration.Say.not_watching: From now on, references can change behind the collector's back.": "A partir de agora, as referências podem mudar sem que o coletor saiba.",
  "site/src/lesson/narration.Say.nothing_drawn: There's nothing here yet. Add a variable, and drag from its dot to make an object.": "Ainda não há nada aqui. Adicione uma variável e arraste a bolinha dela para criar um objeto.",
  "site/src/lesson/narration.Say.nothing_to_shade: The write barrier has nothing white to shade.": "A barreira de escrita não tem nada branco para pintar.",
  "site/src/lesson/narration.Say.revealed: Luckily, the collector can find {names} again.": "Por sorte, o coletor volta a poder encontrar {names}.",
  "site/src/lesson/narration.Say.scan: Scan {name}": "Examinar {name}",
  "site/src/lesson/narration.Say.scanned: {name} turns black. {count, plural, =0 {It points at nothing white.} one {It points at {names}, which turns gray.} other {It points at {names}, which turn gray.}}": "{name} fica preto. {count, plural, =0 {Não aponta para nada branco.} one {Aponta para {names}, que fica cinza.} other {Aponta para {names}, que ficam cinza.}}",
  "site/src/lesson/narration.Say.shaded: The write barrier tells the collector, which shades {names} gray.": "A barreira de escrita avisa o coletor, que pinta {names} de cinza.",
  "site/src/lesson/narration.Say.sketched: The drawing is changed by hand.": "O desenho é alterado à mão.",
  "site/src/lesson/narration.Say.start: Start from the variables": "Partir das variáveis",
  "site/src/lesson/narration.Say.started: {count, plural, =0 {The variables hold nothing, so nothing turns gray.} one {The variables hold {names}, which turns gray.} other {The variables hold {names}, which turn gray.}}": "{count, plural, =0 {As variáveis não apontam para nada, então nada fica cinza.} one {As variáveis apontam para {names}, que fica cinza.} other {As variáveis apontam para {names}, que ficam cinza.}}",
  "site/src/lesson/narration.Say.sweep: Sweep": "Varrer",
  "site/src/lesson/narration.Say.swept: {count, plural, =0 {Nothing is gray or white, so nothing is freed.} one {Nothing is gray, so what's still white is freed: {names}.} other {Nothing is gray, so all that's still white is freed: {names}.}}": "{count, plural, =0 {Não há nada cinza nem branco, então nada é liberado.} one {Não há mais cinza, então o que continua branco é liberado: {names}.} other {Não há mais cinza, então tudo o que continua branco é liberado: {names}.}}",
  "site/src/lesson/narration.Say.unheard: The barrier is off, so the collector isn't told.": "A barreira está desligada, então o coletor não é avisado.",
  "site/src/lesson/narration.Say.watching: From now on, the collector hears of each reference that's written while it marks.": "A partir de agora, o coletor fica sabendo de cada referência escrita durante a marcação.",
  "site/src/state/correcting.Interruption.other_lesson: Your correction was canceled, because another lesson was opened.": "Sua correção foi cancelada porque outra aula foi aberta.",
  "site/src/state/correcting.Interruption.other_tab: Your correction was canceled, because of a change in another tab.": "Sua correção foi cancelada por causa de uma mudança em outra aba.",
  "site/src/state/edits.Say.collecting: That has to wait until this collection is over. To make an object now, drag from an empty dot.": "Isso precisa esperar o fim desta coleta. Para criar um objeto agora, arraste uma bolinha vazia.",
  "site/src/state/edits.Say.dropped: Your later changes were dropped. Undo brings them back.": "Suas mudanças posteriores foram descartadas. Use Desfazer para recuperá-las.",
  "site/src/state/edits.Say.full: The board is full. Move or erase something first.": "O quadro está cheio. Mova ou apague algo primeiro.",
  "site/src/state/edits.Say.out_of_reach: The program can't reach {name}. During a collection, you can only use what it can reach.": "O programa não alcança {name}. Durante uma coleta, você só pode usar o que ele alcança.",
  "site/src/state/edits.Say.parted: The bookmarks keep their own drawing. For them to follow, undo this edit and choose “Correct the drawing”.": "Os marcadores mantêm o próprio desenho. Para que acompanhem a mudança, desfaça esta edição e escolha “Corrigir o desenho”.",
  "site/src/state/edits.Say.senseless: That wouldn't change anything.": "Isso não mudaria nada.",
  "site/src/state/edits.Say.understood: Got it": "Entendi",
  "site/src/state/keys.Action.add_bookmark: Bookmark this moment": "Criar marcador neste momento",
  "site/src/state/keys.Action.add_object: Add an object": "Adicionar um objeto",
  "site/src/state/keys.Action.add_variable: Add a variable": "Adicionar uma variável",
  "site/src/state/keys.Action.apply: Apply the correction": "Aplicar a correção",
  "site/src/state/keys.Action.correct: Correct the drawing": "Corrigir o desenho",
  "site/src/state/keys.Action.deselect: Let go of the selection or the drag": "Soltar a seleção ou cancelar o arrasto",
  "site/src/state/keys.Action.erase: Erase what's selected": "Apagar a seleção",
  "site/src/state/keys.Action.first_bookmark: First bookmark": "Primeiro marcador",
  "site/src/state/keys.Action.full_screen: Full screen": "Tela cheia",
  "site/src/state/keys.Action.last_bookmark: Last bookmark": "Último marcador",
  "site/src/state/keys.Action.move_down: Move what's selected down": "Mover a seleção para baixo",
  "site/src/state/keys.Action.move_left: Move what's selected left": "Mover a seleção para a esquerda",
  "site/src/state/keys.Action.move_right: Move what's selected right": "Mover a seleção para a direita",
  "site/src/state/keys.Action.move_up: Move what's selected up": "Mover a seleção para cima",
  "site/src/state/keys.Action.next_bookmark: Next bookmark": "Próximo marcador",
  "site/src/state/keys.Action.next_moment: Next step": "Próximo passo",
  "site/src/state/keys.Action.play: Play or pause": "Reproduzir ou pausar",
  "site/src/state/keys.Action.present: Present": "Apresentar",
  "site/src/state/keys.Action.previous_bookmark: Previous bookmark": "Marcador anterior",
  "site/src/state/keys.Action.previous_moment: Step back": "Voltar um passo",
  "site/src/state/keys.Action.redo: Redo": "Refazer",
  "site/src/state/keys.Action.show_keys: Keyboard shortcuts": "Atalhos de teclado",
  "site/src/state/keys.Action.stop_presenting: Stop presenting": "Sair da apresentação",
  "site/src/state/keys.Action.switch_barrier: Switch the write barrier": "Ligar ou desligar a barreira de escrita",
  "site/src/state/keys.Action.undo: Undo": "Desfazer",
  "site/src/state/language.Say.change: Change the language": "Mudar o idioma",
  "site/src/state/language.Say.correction: Your open correction would be lost.": "Sua correção em andamento seria perdida.",
  "site/src/state/language.Say.history: What you can undo or redo would be lost.": "O que você pode desfazer ou refazer seria perdido.",
  "site/src/state/language.Say.question: Change the language?": "Mudar o idioma?",
  "site/src/state/language.Say.reloads: That loads the page again.": "Isso recarrega a página.",
  "site/src/state/language.Say.unsaved: The changes that couldn't be saved would be lost.": "As mudanças que não puderam ser salvas seriam perdidas.",
  "site/src/state/library.Say.changed_elsewhere: That lesson has changed in another tab, so nothing was deleted.": "Essa aula mudou em outra aba, então nada foi excluído.",
  "site/src/state/library.Say.delete: Delete": "Excluir",
  "site/src/state/library.Say.delete_detail: Its drawing, bookmarks and captions will be gone from this browser.": "O desenho, os marcadores e as legendas serão apagados deste navegador.",
  "site/src/state/library.Say.delete_title: Delete “{title}”?": "Excluir “{title}”?",
  "site/src/state/library.Say.not_a_lesson: {name} isn't a lesson that this page can open.": "{name} não é uma aula que esta página consiga abrir.",
  "site/src/state/library.Say.too_large: {name} is too large to open. The limit is 1 MB.": "{name} é grande demais para abrir. O limite é de 1 MB.",
  "site/src/state/library.Say.untitled: Untitled lesson": "Aula sem título",
  "site/src/state/library.Say.wont_open: {name} is too large to open again. The limit is 1 MB. Removing bookmarks makes it smaller.": "{name} é grande demais para abrir de novo. O limite é de 1 MB. Remover marcadores deixa o arquivo menor.",
  "site/src/state/room.Say.overlap: {later} and {earlier} overlap. Move one of them to see both.": "{later} e {earlier} se sobrepõem. Mova um deles para ver os dois.",
  "site/src/state/slides.Say.left_behind: You left changes that weren't bookmarked. Undo brings them back.": "Você deixou mudanças sem marcador. Use Desfazer para recuperá-las.",
  "site/src/views/algorithm.Say.about: The collector, in outline. The marked lines have just run, and the program can run at each yield.": "O coletor, em linhas gerais. As linhas destacadas acabaram de rodar, e o programa pode rodar a cada yield.",
  "site/src/views/board.Say.heap: The heap": "O heap",
  "site/src/views/board.Say.tip: Drag a dot or an arrow's head to change a reference, even between the collector's steps.": "Arraste uma bolinha ou a ponta de uma seta para mudar uma referência, mesmo entre os passos do coletor.",
  "site/src/views/bookmarks.Say.add: Bookmark this moment": "Criar marcador neste momento",
  "site/src/views/bookmarks.Say.add_hint: A bookmark keeps its own copy of the moment, so you can go back and try something else without losing it.": "O marcador guarda sua própria cópia do momento, então você pode voltar e tentar outra coisa sem perdê-lo.",
  "site/src/views/bookmarks.Say.again: Bookmark again": "Criar outro marcador",
  "site/src/views/bookmarks.Say.caption: Caption": "Legenda",
  "site/src/views/bookmarks.Say.caption_hint: What should your students notice here?": "O que seus alunos devem notar aqui?",
  "site/src/views/bookmarks.Say.list: Bookmarks": "Marcadores",
  "site/src/views/bookmarks.Say.none_yet: There are no bookmarks yet. They become the slides of your presentation.": "Ainda não há marcadores. Eles viram os slides da sua apresentação.",
  "site/src/views/bookmarks.Say.remove: Remove bookmark {number}": "Remover o marcador {number}",
  "site/src/views/bookmarks.Say.visit: Go to bookmark {number}": "Ir para o marcador {number}",
  "site/src/views/bookmarks.Say.waiting: You can use the bookmarks again once you apply or cancel the correction.": "Você poderá usar os marcadores de novo depois de aplicar ou cancelar a correção.",
  "site/src/views/commentary.Say.hidden_by: Hidden by": "Quem escondeu foi",
  "site/src/views/commentary.Say.lost: {count, plural, one {{names} was freed while still reachable.} other {{names} were freed while still reachable.}}": "{count, plural, one {{names} foi liberado enquanto ainda era alcançável.} other {{names} foram liberados enquanto ainda eram alcançáveis.}}",
  "site/src/views/commentary.Say.missed: The collector never saw": "O coletor não viu",
  "site/src/views/commentary.Say.moment: moment {number}": "momento {number}",
  "site/src/views/commentary.Say.replay: Replay with the barrier on": "Repetir com a barreira ligada",
  "site/src/views/correction.Say.all_kept: Every change is kept.": "Todas as mudanças são mantidas.",
  "site/src/views/correction.Say.apply: Apply": "Aplicar",
  "site/src/views/correction.Say.cancel: Cancel": "Cancelar",
  "site/src/views/correction.Say.hint: Nothing is saved until you apply.": "Nada é salvo até você aplicar.",
  "site/src/views/correction.Say.left_out: {count, plural, one {{changes} would be left out.} other {{changes} would be left out.}}": "{count, plural, one {{changes} ficaria de fora.} other {{changes} ficariam de fora.}}",
  "site/src/views/correction.Say.nothing: nothing": "nenhuma",
  "site/src/views/correction.Say.outcome: What applying would do": "O que acontece se você aplicar",
  "site/src/views/correction.Say.title: Correcting the drawing": "Corrigindo o desenho",
  "site/src/views/correction.Say.unreached: {count, plural, =0 {Every bookmark is reached.} one {One bookmark isn't reached, since it starts from another drawing.} other {# bookmarks aren't reached, since they start from other drawings.}}": "{count, plural, =0 {A correção chega a todos os marcadores.} one {A correção não chega a um marcador, que parte de outro desenho.} other {A correção não chega a # marcadores, que partem de outros desenhos.}}",
  "site/src/views/correction.Say.warning: Bookmark {number} would lose {after} where it lost {before}. Check its caption.": "O marcador {number} passaria a ter outras perdas. Antes: {before}. Depois: {after}. Confira a legenda.",
  "site/src/views/damage_notice.Say.all_found: The text that was saved in this browser is damaged, but every lesson that was found in it was read.": "O texto salvo neste navegador está danificado, mas todas as aulas encontradas nele foram lidas.",
  "site/src/views/damage_notice.Say.discard: Discard the saved text": "Descartar o texto salvo",
  "site/src/views/damage_notice.Say.download: Download the saved text": "Baixar o texto salvo",
  "site/src/views/damage_notice.Say.fresh_start: The lessons that were saved in this browser can't be read, so this is a fresh start.": "Não foi possível ler as aulas salvas neste navegador, então este é um recomeço.",
  "site/src/views/damage_notice.Say.unread: {count, plural, one {One lesson couldn't be read.} other {# lessons couldn't be read.}}": "{count, plural, one {Não foi possível ler uma aula.} other {Não foi possível ler # aulas.}}",
  "site/src/views/drawing.Say.fate: {fate, select, garbage {unreachable} hidden {hidden!} lost {wrongly freed!} other {freed}}": "{fate, select, garbage {inalcançável} hidden {escondido!} lost {perdido!} other {liberado}}",
  "site/src/views/drawing.Say.later: comes later": "aparece depois",
  "site/src/views/drawing.Say.object: {name}, {fill, select, white {white} gray {gray} black {black} other {freed}}": "{name}, {fill, select, white {branco} gray {cinza} black {preto} other {liberado}}",
  "site/src/views/drawing.Say.variable: Variable {name}": "Variável {name}",
  "site/src/views/guide.Say.black: <b>Black</b> has been scanned, and won't be again.": "<b>Preto</b> já foi examinado e não será de novo.",
  "site/src/views/guide.Say.clear: <b>Drag an arrow's head</b> to another object, or to open space for null.": "<b>Arraste a ponta de uma seta</b> até outro objeto, ou até um espaço livre para null.",
  "site/src/views/guide.Say.colors: The colors": "As cores",
  "site/src/views/guide.Say.drawing: Changing the heap": "Como mudar o heap",
  "site/src/views/guide.Say.gray: <b>Gray</b> has been found, and is waiting to be scanned.": "<b>Cinza</b> foi encontrado e espera para ser examinado.",
  "site/src/views/guide.Say.missed: <b>A red arrow</b> goes from black to white, so the collector will never follow it.": "<b>Uma seta vermelha</b> vai do preto para o branco, então o coletor nunca vai segui-la.",
  "site/src/views/guide.Say.move: <b>Drag from one dot to another</b> to move the reference there.": "<b>Arraste de uma bolinha até outra</b> para mover a referência para lá.",
  "site/src/views/guide.Say.point: <b>Drag from a dot</b> to an object to point at it, or from an empty dot to open space to make a new object.": "<b>Arraste uma bolinha</b> até um objeto para apontar para ele, ou uma bolinha vazia até um espaço livre para criar um objeto.",
  "site/src/views/guide.Say.select: <b>Click a card</b> to name it and its fields, and drag it to tidy up. Shift and the arrow keys move it too.": "<b>Clique em um cartão</b> para dar nome a ele e aos campos, e arraste-o para arrumar o desenho. Shift com as setas também o move.",
  "site/src/views/guide.Say.variable: <b>Blue</b> is a variable, where every collection starts.": "<b>Azul</b> é uma variável, de onde toda coleta parte.",
  "site/src/views/guide.Say.white: <b>White</b> hasn't been found, and is freed if it never is.": "<b>Branco</b> ainda não foi encontrado, e será liberado se nunca for.",
  "site/src/views/inspector.Say.add_field: Add a field": "Adicionar campo",
  "site/src/views/inspector.Say.copy_into: Copy into…": "Copiar para…",
  "site/src/views/inspector.Say.dangling: {name} (freed)": "{name} (liberado)",
  "site/src/views/inspector.Say.erase: Erase {name}": "Apagar {name}",
  "site/src/views/inspector.Say.field_in_use: The last field stays while any moment or bookmark uses it.": "O último campo fica enquanto algum momento ou marcador o usar.",
  "site/src/views/inspector.Say.field_name: Name of field {number}": "Nome do campo {number}",
  "site/src/views/inspector.Say.move: Move the reference in {slot}": "Mover a referência de {slot}",
  "site/src/views/inspector.Say.move_to: Move to {slot}": "Mover para {slot}",
  "site/src/views/inspector.Say.name: Name": "Nome",
  "site/src/views/inspector.Say.new_object: a new object": "um objeto novo",
  "site/src/views/inspector.Say.remove_field: Remove the last field": "Remover o último campo",
  "site/src/views/inspector.Say.target: What {slot} points at": "Para onde {slot} aponta",
  "site/src/views/key_sheet.Say.close: Close": "Fechar",
  "site/src/views/key_sheet.Say.title: Keyboard shortcuts": "Atalhos de teclado",
  "site/src/views/lesson_menu.Say.blank: New blank lesson": "Nova aula em branco",
  "site/src/views/lesson_menu.Say.delete: Delete this lesson…": "Excluir esta aula…",
  "site/src/views/lesson_menu.Say.download: Download this lesson": "Baixar esta aula",
  "site/src/views/lesson_menu.Say.examples: New from an example": "Nova a partir de um exemplo",
  "site/src/views/lesson_menu.Say.lessons: Lessons": "Aulas",
  "site/src/views/presentation.Say.hint: ← → bookmarks · Shift ← → single steps · Esc to leave": "← → marcadores · Shift ← → passo a passo · Esc para sair",
  "site/src/views/presentation.Say.keys: Keyboard shortcuts": "Atalhos de teclado",
  "site/src/views/presentation.Say.leave: Stop presenting": "Sair da apresentação",
  "site/src/views/presentation.Say.next: Next bookmark": "Próximo marcador",
  "site/src/views/presentation.Say.position: {number} / {count}": "{number} / {count}",
  "site/src/views/presentation.Say.previous: Previous bookmark": "Marcador anterior",
  "site/src/views/preview.Say.out_of_reach: {name} is unreachable": "{name} é inalcançável",
  "site/src/views/side_panel.Say.panel: {panel, select, bookmarks {Bookmarks} editing {Edit} other {Code}}": "{panel, select, bookmarks {Marcadores} editing {Editar} other {Código}}",
  "site/src/views/side_panel.Say.panels: Panels": "Painéis",
  "site/src/views/status.Say.barrier: Write barrier": "Barreira de escrita",
  "site/src/views/status.Say.off: off": "desligada",
  "site/src/views/status.Say.on: on": "ligada",
  "site/src/views/status.Say.phase: {phase, select, idle {Not collecting} marking {Marking} other {Swept}}": "{phase, select, idle {Sem coleta} marking {Marcando} other {Varrido}}",
  "site/src/views/status.Say.queue: Waiting to be scanned": "Na fila para serem examinados",
  "site/src/views/toolbar.Say.object: Object": "Objeto",
  "site/src/views/toolbar.Say.variable: Variable": "Variável",
  "site/src/views/top_bar.Say.correct: Correct the drawing": "Corrigir o desenho",
  "site/src/views/top_bar.Say.name: Garbage Collection for Lessons": "Coleta de Lixo para Aulas",
  "site/src/views/top_bar.Say.open: Open a lesson from a file": "Abrir uma aula de um arquivo",
  "site/src/views/top_bar.Say.title: Title of the lesson": "Título da aula",
  "site/src/views/transport.Say.back: Back": "Voltar",
  "site/src/views/transport.Say.cut: Drop the later moments": "Descartar os momentos seguintes",
  "site/src/views/transport.Say.moment: Moment {number}: {what}": "Momento {number}: {what}",
  "site/src/views/transport.Say.moments: Moments": "Momentos",
  "site/src/views/transport.Say.next: Next": "Avançar",
  "site/src/views/transport.Say.pause: Pause": "Pausar",
  "site/src/views/transport.Say.play: Play": "Reproduzir",
  "text: (what you haven't saved will be lost)": "(o que não foi salvo será perdido)",
  "text: Cancel": "Cancelar",
  "text: Dismiss": "Dispensar",
  "text: Enter the year in full.": "Digite o ano completo.",
  "text: Notifications": "Notificações",
  "text: OK": "OK",
  "text: Reload": "Recarregar",
  "text: Something went wrong.": "Algo deu errado.",
  "text: This browser is too old for this page, so parts of it may not work.": "Este navegador é antigo demais para esta página, e partes dela podem não funcionar.",
  "text: This isn't valid.": "Isto não é válido.",
  "text: This page changed before you could answer “{text}”": "A página mudou antes de você responder a “{text}”",
  "text: This page did not load fully.": "A página não carregou por completo.",
  "text: This page has changed, and your text may not have been saved. You had typed: “{text}”": "A página mudou, e seu texto pode não ter sido salvo. Você tinha digitado: “{text}”",
  "text: Your changes couldn't be saved on this device.": "Não foi possível salvar suas mudanças neste dispositivo.",
  "text: then": "depois"
}
